// How the gain of some picks is made up from the gains of their parts.

part of selection

// The savings of a node and of each of its ancestors, which are the floors that its children are
// solved for.
spec fn floors_at(ranges: [PricedRange], node: Int) -> [Length] {
  require 0 <= node <= ranges.size
  claim result.size >= 1
  decreases ranges.size - node

  if node == ranges.size { return [no_saving] }
  [ranges[node].saving] + floors_at(ranges, parent_of(ranges, node))
}

// What one identifier gains by using this range in place of a pick that saves `floor`.
spec fn PricedRange.step_over(self, already: Int, floor: Int) -> Int {
  max(@saving, already) - max(floor, already)
}

spec fn PricedRange.gain_over(self, saved: [Length], floor: Int) -> Int {
  require @start <= @end <= saved.size

  saved[@start..@end].sum(already => @step_over(already, floor)) - @cost
}

spec fn total_count(counts: [MapEntry<Length, Int>]) -> Int { counts.sum(entry => entry.value) }

spec fn PricedRange.steps_over(self, counts: [MapEntry<Length, Int>], floor: Int) -> Int {
  counts.sum(entry => entry.value * @step_over(entry.key, floor))
}

spec fn are_apart(ranges: [PricedRange], left: [Int], right: [Int]) -> Bool {
  every a in left {
    every b in right {
      0 <= a < ranges.size and 0 <= b < ranges.size and ranges[a].end <= ranges[b].start
    }
  }
}

spec fn are_inside(ranges: [PricedRange], picks: [Int], top: Int) -> Bool {
  0 <= top < ranges.size and every pick in picks {
    0 <= pick < ranges.size and ranges[pick].is_inside(ranges[top])
  }
}

spec fn is_union(whole: [Int], left: [Int], right: [Int]) -> Bool {
  (every pick in whole { left.has(pick) or right.has(pick) })
    and (every pick in left { whole.has(pick) })
    and every pick in right { whole.has(pick) }
}

proof fn benefit_of_nothing(ranges: [PricedRange], saved: [Length], floor: Int) {
  claim benefit_of(ranges, saved, [], floor) == 0
}

proof fn benefit_is_bounded(ranges: [PricedRange], saved: [Length], picks: [Int], floor: Int) {
  claim benefit_of(ranges, saved, picks, floor) <= saved.size * 2 * max_length

  sum_bounds(
    range_list(0, saved.size),
    at => saving_with(ranges, picks, at, max(saved[at], floor)) - max(saved[at], floor),
    0,
    2 * max_length,
  )
}

proof fn benefit_of_parts(
  ranges: [PricedRange],
  saved: [Length],
  floor: Int,
  whole: [Int],
  left: [Int],
  right: [Int],
) {
  require is_union(whole, left, right), are_apart(ranges, left, right)
  claim benefit_of(ranges, saved, whole, floor)
    == benefit_of(ranges, saved, left, floor) + benefit_of(ranges, saved, right, floor)

  prove every at, already in saved {
    saving_with(ranges, whole, at, max(already, floor)) + max(already, floor)
      == saving_with(ranges, left, at, max(already, floor))
        + saving_with(ranges, right, at, max(already, floor))
  }
}

proof fn gain_over_all(range: PricedRange, saved: [Length], floor: Int, until: Int) {
  require range.start <= range.end <= saved.size, 0 <= until <= saved.size
  claim saved[min(range.start, until)..min(range.end, until)].sum(
    already => range.step_over(already, floor)
  )
    == range_list(0, until)
      .sum(at => if range.start <= at < range.end { range.step_over(saved[at], floor) } else { 0 })

  decreases until

  if until > 0 { gain_over_all(range, saved, floor, until - 1) }
}

// A top that saves at least the floor is the new floor for the picks inside it.
proof fn benefit_with_top(
  ranges: [PricedRange],
  saved: [Length],
  floor: Int,
  whole: [Int],
  top: Int,
  rest: [Int],
) {
  require is_forest(ranges, saved.size), are_inside(ranges, rest, top)
  require is_union(whole, [top], rest), floor <= ranges[top].saving

  spec range = ranges[top]

  claim benefit_of(ranges, saved, whole, floor) - range.cost
    == range.gain_over(saved, floor) + benefit_of(ranges, saved, rest, range.saving)

  gain_over_all(range, saved, floor, saved.size)
  prove every at, already in saved {
    saving_with(ranges, whole, at, max(already, floor)) - max(already, floor)
      == (if range.start <= at < range.end { range.step_over(already, floor) } else { 0 })
        + saving_with(ranges, rest, at, max(already, range.saving))
        - max(already, range.saving)
  }
}

// A top that saves less than the floor is never used, and the search doesn't overstate its gain.
proof fn benefit_with_useless_top(
  ranges: [PricedRange],
  saved: [Length],
  floor: Int,
  whole: [Int],
  top: Int,
  rest: [Int],
) {
  require is_forest(ranges, saved.size), are_inside(ranges, rest, top)
  require is_union(whole, [top], rest), floor > ranges[top].saving

  spec range = ranges[top]

  claim benefit_of(ranges, saved, whole, floor) == benefit_of(ranges, saved, rest, floor)
  claim range.gain_over(saved, floor) + benefit_of(ranges, saved, rest, range.saving)
    <= benefit_of(ranges, saved, rest, floor) - range.cost

  gain_over_all(range, saved, floor, saved.size)
  prove every at, already in saved {
    saving_with(ranges, whole, at, max(already, floor))
      == saving_with(ranges, rest, at, max(already, floor))
  }

  prove every at, already in saved {
    saving_with(ranges, rest, at, max(already, floor)) - max(already, floor)
      >= (if range.start <= at < range.end { range.step_over(already, floor) } else { 0 })
        + saving_with(ranges, rest, at, max(already, range.saving))
        - max(already, range.saving)
  }
}

// A pick that was repeated wouldn't pay.
pub proof fn paying_picks_differ(ranges: [PricedRange], saved: [Length], picks: [Int]) {
  require is_forest(ranges, saved.size), all_pay(ranges, saved, picks, no_saving)
  claim every j in 0..picks.size {
    every i in 0..j { picks[i] != picks[j] }
  } by {
    if picks[i] == picks[j] { repeat_is_useless(ranges, saved, picks, i, j) }
  }
}

proof fn repeat_is_useless(ranges: [PricedRange], saved: [Length], picks: [Int], i: Int, j: Int) {
  require is_forest(ranges, saved.size), 0 <= i < j < picks.size, picks[i] == picks[j]
  claim gain_of(ranges, saved, picks.without(j), no_saving)
    >= gain_of(ranges, saved, picks, no_saving)
}
