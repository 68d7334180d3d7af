// What the inputs have in common: numbered lines, comments, names and errors.
import unicode

// A problem never quotes its line, since the line might give a result away.
pub data BadLine { number: Int, problem: Text }

pub data Line { number: Int, text: Text }

pub fn Line.bad(self, problem: Str) -> BadLine { BadLine { number: @number, problem } }

pub fn single_spaced(text: Str) -> Text { unicode.words(text).join(" ") }

// Two spellings of a team's or a stage's name are the same name if they have the same key, wherever
// each was read. So capitals don't count, and nor does the kind or number of spaces between words.
pub fn spelling_key(name: Str) -> Text { unicode.name_key(single_spaced(name)) }

// Returns the lines that aren't blank or comments, with one space between their words.
pub fn meaningful(file: Str) -> List<Line> {
  var found = List<Line>()
  for index, raw in file.trim_prefix("\u{feff}").lines() {
    line = Line { number: index + 1, text: single_spaced(raw) }
    if line.text.is_empty() or line.text.starts_with("#") { continue }
    if line.text.chars.any(c => c.is_unsafe_to_print()) {
      fail line.bad("there's a control character")
    }

    found.push(line)
  }

  found
}

expect meaningful("\u{feff}# note\r\n\r\n  a \t b\r\n") == [Line { number: 3, text: "a b" }]
expect meaningful("a\n\u{1b}[2J") fails BadLine { number: 2, .. }
