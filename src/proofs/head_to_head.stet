// Why splitting tiers until none will split gives the head-to-head order that ranking.stet
// describes.
part of standings

spec fn head_to_head_contest(side_count: Size, games: [Game], points: Points) -> Contest {
  Contest { side_count, games, points, ranking: :head_to_head, tiebreak: [] }
}

// This is how two sides that are level on points compare.
spec fn is_above_when_level(contest: Contest, side: Int, other: Int) -> Bool {
  is_above_among(contest, sides_on(contest, points_of(contest, side)), side, other)
}

spec fn tier_of(tiers: [Int], side: Int) -> [Int] {
  claim every member in result {
    0 <= member < tiers.size and tiers.get(member) == tiers.get(side)
  }

  range_list(0, tiers.size).filter(other => tiers.get(other) == tiers.get(side))
}

spec fn record_in_tier(contest: Contest, tiers: [Int], side: Int) -> (Int, Int, Int) {
  record_among(contest, tier_of(tiers, side), side)
}

// The new tiers keep the old ones in order, and divide each by the games within it.
spec fn is_split(contest: Contest, tiers: [Int], split: [Int]) -> Bool {
  split.size == tiers.size and every side in 0..tiers.size {
    every other in 0..tiers.size {
      (split[side] < split[other])
        == if tiers[side] == tiers[other] {
          record_in_tier(contest, tiers, side) > record_in_tier(contest, tiers, other)
        } else {
          tiers[side] < tiers[other]
        }
    }
  }
}

// Sides in different tiers are in the right order, and those in one tier have yet to go by its
// games.
spec fn are_sound_tiers(contest: Contest, tiers: [Int]) -> Bool {
  tiers.size == contest.side_count and every side in 0..tiers.size {
    every other in 0..tiers.size {
      if points_of(contest, side) == points_of(contest, other) {
        is_above_when_level(contest, side, other)
          == if tiers[side] == tiers[other] {
            is_above_among(contest, tier_of(tiers, side), side, other)
          } else {
            tiers[side] < tiers[other]
          }
      }
    }
  }
}

// Only the whole league's goals are left to order the sides in a tier.
spec fn are_final_tiers(contest: Contest, tiers: [Int]) -> Bool {
  tiers.size == contest.side_count and every side in 0..tiers.size {
    every other in 0..tiers.size {
      if points_of(contest, side) == points_of(contest, other) {
        is_above_when_level(contest, side, other)
          == if tiers[side] == tiers[other] {
            has_better_goals(contest, side, other)
          } else {
            tiers[side] < tiers[other]
          }
      }
    }
  }
}

proof fn first_tiers_are_sound(contest: Contest, tiers: [Int]) {
  require tiers.size == contest.side_count,
    every side, tier in tiers { tier == -points_of(contest, side) }
  claim are_sound_tiers(contest, tiers)
}

proof fn tier_is_shared(tiers: [Int], side: Int) {
  claim every member in tier_of(tiers, side) {
    identical(tier_of(tiers, member), tier_of(tiers, side))
  } by {
    filter_same(
      range_list(0, tiers.size),
      other => tiers.get(other) == tiers.get(member),
      other => tiers.get(other) == tiers.get(side),
    )
  }
}

proof fn tier_has(tiers: [Int], side: Int, other: Int) {
  require 0 <= side < tiers.size
  claim tier_of(tiers, side).has(other) == (tiers.get(other) == tiers.get(side))

  if 0 <= other < tiers.size { prove range_list(0, tiers.size)[other] == other }
}

proof fn filter_twice(
  sides: [Int],
  first: fn(Int) -> Bool,
  second: fn(Int) -> Bool,
  both: fn(Int) -> Bool,
) {
  require every side in sides { both(side) == (first(side) and second(side)) }
  claim identical(sides.filter(first).filter(second), sides.filter(both))
}

// One step of the rule takes a side from its tier to its new one.
proof fn split_is_one_step(contest: Contest, tiers: [Int], split: [Int], side: Int, other: Int) {
  require is_split(contest, tiers, split),
    0 <= side < tiers.size,
    0 <= other < tiers.size,
    tiers[side] == tiers[other]
  claim is_above_among(contest, tier_of(tiers, side), side, other)
    == if split[side] == split[other] {
      is_above_among(contest, tier_of(split, side), side, other)
    } else {
      split[side] < split[other]
    }

  group = tier_of(tiers, side)
  tier_is_shared(tiers, side)

  still_level = group.filter(
    member => record_among(contest, group, member) == record_among(contest, group, side)
  )
  prove every member in 0..tiers.size {
    (split[member] == split[side])
      == (tiers[member] == tiers[side]
        and record_among(contest, group, member) == record_among(contest, group, side))
  } by {
    tier_has(tiers, side, member)
  }

  filter_twice(
    range_list(0, tiers.size),
    member => tiers.get(member) == tiers.get(side),
    member => record_among(contest, group, member) == record_among(contest, group, side),
    member => split.get(member) == split.get(side),
  )
  prove still_level == tier_of(split, side)
  tier_has(tiers, side, other)
  prove if still_level.size == group.size { still_level == group }
}

proof fn split_tiers_are_sound(contest: Contest, tiers: [Int], split: [Int]) {
  require are_sound_tiers(contest, tiers), is_split(contest, tiers, split)
  claim are_sound_tiers(contest, split)

  prove every side in 0..tiers.size {
    every other in 0..tiers.size {
      if tiers[side] == tiers[other] {
        is_above_among(contest, tier_of(tiers, side), side, other)
          == if split[side] == split[other] {
            is_above_among(contest, tier_of(split, side), side, other)
          } else {
            split[side] < split[other]
          }
      }
    }
  } by {
    split_is_one_step(contest, tiers, split, side, other)
  }
}

proof fn unsplit_tiers_are_final(contest: Contest, tiers: [Int]) {
  require are_sound_tiers(contest, tiers), is_split(contest, tiers, tiers)
  claim are_final_tiers(contest, tiers)

  prove every side in 0..tiers.size {
    every other in 0..tiers.size {
      if tiers[side] == tiers[other] {
        is_above_among(contest, tier_of(tiers, side), side, other)
          == has_better_goals(contest, side, other)
      }
    }
  } by {
    group = tier_of(tiers, side)
    tier_is_shared(tiers, side)

    filter_all(
      group,
      member => record_among(contest, group, member) == record_among(contest, group, side),
    )
  }
}

proof fn tiebreak_is_ignored(contest: Contest, group: [Int], side: Int, other: Int) {
  decreases group.size

  spec plain = head_to_head_contest(contest.side_count, contest.games, contest.points)
  claim is_above_among(contest, group, side, other) == is_above_among(plain, group, side, other)

  still_level = group.filter(
    member => record_among(contest, group, member) == record_among(contest, group, side)
  )
  if still_level.size < group.size { tiebreak_is_ignored(contest, still_level, side, other) }
}

proof fn final_tiers_suit_any_tiebreak(contest: Contest, tiers: [Int]) {
  spec plain = head_to_head_contest(contest.side_count, contest.games, contest.points)

  require are_final_tiers(plain, tiers)

  claim are_final_tiers(contest, tiers)

  prove every side in 0..tiers.size {
    every other in 0..tiers.size {
      is_above_when_level(contest, side, other) == is_above_when_level(plain, side, other)
    }
  } by {
    prove identical(
      sides_on(contest, points_of(contest, side)),
      sides_on(plain, points_of(plain, side)),
    )
    tiebreak_is_ignored(contest, sides_on(contest, points_of(contest, side)), side, other)
  }
}

// A side's games within all of the tiers are its games within its own.
proof fn games_within_tiers_give_records(
  contest: Contest,
  tiers: [Int],
  within: [Game],
  row: TableRow,
) {
  require within == contest.games.filter(game => tiers.get(game.home) == tiers.get(game.away))
  require row.side < tiers.size, adds_up(row, within, contest.points)
  claim record_in_tier(contest, tiers, row.side)
    == (row.points, row.scored - row.conceded, row.scored)

  group = tier_of(tiers, row.side)
  prove every game in contest.games {
    if plays_in(row.side, game) {
      (tiers.get(game.home) == tiers.get(game.away))
        == (group.has(game.home) and group.has(game.away))
    }
  } by {
    tier_has(tiers, row.side, game.home)
    tier_has(tiers, row.side, game.away)
  }

  others_games_are_ignored(
    row,
    contest.games,
    contest.points,
    game => tiers.get(game.home) == tiers.get(game.away),
    game => group.has(game.home) and group.has(game.away),
  )
}

proof fn others_games_are_ignored(
  row: TableRow,
  games: [Game],
  points: Points,
  one: fn(Game) -> Bool,
  other: fn(Game) -> Bool,
) {
  require every game in games {
    if plays_in(row.side, game) { one(game) == other(game) }
  }

  claim adds_up(row, games.filter(one), points) == adds_up(row, games.filter(other), points)
}

proof fn counts_keep_order(keys: [(Int, Int, Int, Int)], one: Int, other: Int) {
  require 0 <= one < keys.size, 0 <= other < keys.size
  claim (keys.count(key => key < keys[one]) < keys.count(key => key < keys[other]))
    == (keys[one] < keys[other])
}
