// What's kept between runs. It's binary, so that opening the file doesn't give a score away.
import bytes { Bytes }
import ./fan { Fan }
import ./results_file { Entry }
import ./score { Score }
import ./screen { Results }

// `results` has the hidden ones too. `reported` is those that the last roundup could show.
pub data Season { fan: Fan = Fan {}, results: Results = Map(), reported: Results = Map() }

// Each competition is kept under its title, so a mark can't land on another's match of the same id.
pub data Memory { seasons: Map<Text, Season> = Map() }

pub Memory is Bytes { is_saved = true }

pub data NotAMemory {}

// This keeps some other file that's named by mistake from being taken for a memory and replaced.
const signature = "scores memory\n"

pub fn decode(saved: [u8]?) -> Memory {
  contents = saved else return Memory {}
  body = contents.strip_prefix(signature) else fail NotAMemory {}
  bytes.try_decode<Memory>(body) else fail NotAMemory {}
}

pub fn Memory.encode(self) -> List<u8> {
  // The next run reads back what this one saves.
  claim decode(result) == self

  concat([signature, bytes.encode(self)])
}

// A later entry for a match replaces an earlier one.
pub spec fn latest_score(results: Results, entries: [Entry], id: Str) -> Score? {
  entry = entries.last() else return results.get(id)
  if entry.id == id { entry.score } else { latest_score(results, entries[..entries.size - 1], id) }
}

pub fn Season.add_results(edit self, entries: [Entry]) {
  claim every id: Text { @results.get(id) == latest_score(old @results, entries, id) }

  for entry in entries {
    match entry.score {
      some(score) => @results[entry.id] = score
      none => _ = @results.swap_remove(entry.id)
    }
  }
}

test "a memory reads back as it was saved" (memory: Memory) {
  expect decode(memory.encode()) == memory
}

test "only a missing file is an empty memory" {
  expect decode(none) == Memory {}
  expect decode(each("", "competition: Cup", signature).bytes) fails NotAMemory {}
}
