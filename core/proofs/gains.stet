// How the gain of some picks is made up from the gains of their parts.

part of selection

// The savings of a node and of each of its ancestors, which are the floors that its children are
// solved for.
spec fn floors_at(candidates: [Candidate], node: Int) -> [Length] {
  require 0 <= node <= candidates.size
  claim result.size >= 1
  decreases candidates.size - node

  if node == candidates.size { return [no_saving] }
  [candidates[node].saving] + floors_at(candidates, parent_of(candidates, node))
}

// What one identifier gains by using this candidate in place of a pick that saves `floor`.
spec fn Candidate.step_over(self, already: Int, floor: Int) -> Int {
  max(@saving, already) - max(floor, already)
}

spec fn Candidate.gain_over(self, saved: [Length], floor: Int) -> Int {
  require @start <= @end <= saved.size

  saved[@start..@end].sum(already => @step_over(already, floor)) - @cost
}

spec fn total_count(counts: [MapEntry<Length, Int>]) -> Int { counts.sum(entry => entry.value) }

spec fn Candidate.steps_over(self, counts: [MapEntry<Length, Int>], floor: Int) -> Int {
  counts.sum(entry => entry.value * @step_over(entry.key, floor))
}

spec fn are_apart(candidates: [Candidate], left: [Int], right: [Int]) -> Bool {
  every a in left {
    every b in right {
      0 <= a < candidates.size
        and 0 <= b < candidates.size
        and candidates[a].end <= candidates[b].start
    }
  }
}

spec fn are_inside(candidates: [Candidate], picks: [Int], top: Int) -> Bool {
  0 <= top < candidates.size and every pick in picks {
    0 <= pick < candidates.size and candidates[pick].is_inside(candidates[top])
  }
}

spec fn is_union(whole: [Int], left: [Int], right: [Int]) -> Bool {
  (every pick in whole { left.has(pick) or right.has(pick) })
    and (every pick in left { whole.has(pick) })
    and every pick in right { whole.has(pick) }
}

proof fn benefit_of_nothing(candidates: [Candidate], saved: [Length], floor: Int) {
  claim benefit_of(candidates, saved, [], floor) == 0
}

proof fn benefit_is_bounded(candidates: [Candidate], saved: [Length], picks: [Int], floor: Int) {
  claim benefit_of(candidates, saved, picks, floor) <= saved.size * 2 * max_length

  sum_bounds(
    range_list(0, saved.size),
    at => saving_with(candidates, picks, at, max(saved[at], floor)) - max(saved[at], floor),
    0,
    2 * max_length,
  )
}

proof fn benefit_of_parts(
  candidates: [Candidate],
  saved: [Length],
  floor: Int,
  whole: [Int],
  left: [Int],
  right: [Int],
) {
  require is_union(whole, left, right), are_apart(candidates, left, right)
  claim benefit_of(candidates, saved, whole, floor)
    == benefit_of(candidates, saved, left, floor) + benefit_of(candidates, saved, right, floor)

  prove every at, already in saved {
    saving_with(candidates, whole, at, max(already, floor)) + max(already, floor)
      == saving_with(candidates, left, at, max(already, floor))
        + saving_with(candidates, right, at, max(already, floor))
  }
}

proof fn gain_over_all(candidate: Candidate, saved: [Length], floor: Int, until: Int) {
  require candidate.start <= candidate.end <= saved.size, 0 <= until <= saved.size
  claim saved[min(candidate.start, until)..min(candidate.end, until)].sum(
    already => candidate.step_over(already, floor)
  )
    == range_list(0, until).sum(at => if candidate.start <= at < candidate.end {
      candidate.step_over(saved[at], floor)
    } else {
      0
    })

  decreases until

  if until > 0 { gain_over_all(candidate, saved, floor, until - 1) }
}

// A top that saves at least the floor is the new floor for the picks inside it.
proof fn benefit_with_top(
  candidates: [Candidate],
  saved: [Length],
  floor: Int,
  whole: [Int],
  top: Int,
  rest: [Int],
) {
  require is_forest(candidates, saved.size), are_inside(candidates, rest, top)
  require is_union(whole, [top], rest), floor <= candidates[top].saving

  spec candidate = candidates[top]

  claim benefit_of(candidates, saved, whole, floor) - candidate.cost
    == candidate.gain_over(saved, floor) + benefit_of(candidates, saved, rest, candidate.saving)

  gain_over_all(candidate, saved, floor, saved.size)
  prove every at, already in saved {
    saving_with(candidates, whole, at, max(already, floor)) - max(already, floor)
      == (if candidate.start <= at < candidate.end {
        candidate.step_over(already, floor)
      } else {
        0
      })
        + saving_with(candidates, rest, at, max(already, candidate.saving))
        - max(already, candidate.saving)
  }
}

// A top that saves less than the floor is never used, and the search doesn't overstate its gain.
proof fn benefit_with_useless_top(
  candidates: [Candidate],
  saved: [Length],
  floor: Int,
  whole: [Int],
  top: Int,
  rest: [Int],
) {
  require is_forest(candidates, saved.size), are_inside(candidates, rest, top)
  require is_union(whole, [top], rest), floor > candidates[top].saving

  spec candidate = candidates[top]

  claim benefit_of(candidates, saved, whole, floor) == benefit_of(candidates, saved, rest, floor)
  claim candidate.gain_over(saved, floor) + benefit_of(candidates, saved, rest, candidate.saving)
    <= benefit_of(candidates, saved, rest, floor) - candidate.cost

  gain_over_all(candidate, saved, floor, saved.size)
  prove every at, already in saved {
    saving_with(candidates, whole, at, max(already, floor))
      == saving_with(candidates, rest, at, max(already, floor))
  }

  prove every at, already in saved {
    saving_with(candidates, rest, at, max(already, floor)) - max(already, floor)
      >= (if candidate.start <= at < candidate.end {
        candidate.step_over(already, floor)
      } else {
        0
      })
        + saving_with(candidates, rest, at, max(already, candidate.saving))
        - max(already, candidate.saving)
  }
}

// A pick that was repeated wouldn't pay.
pub proof fn paying_picks_differ(candidates: [Candidate], saved: [Length], picks: [Int]) {
  require is_forest(candidates, saved.size), all_pay(candidates, saved, picks, no_saving)
  claim every j in 0..picks.size {
    every i in 0..j { picks[i] != picks[j] }
  } by {
    if picks[i] == picks[j] { repeat_is_useless(candidates, saved, picks, i, j) }
  }
}

proof fn repeat_is_useless(candidates: [Candidate], saved: [Length], picks: [Int], i: Int, j: Int) {
  require is_forest(candidates, saved.size), 0 <= i < j < picks.size, picks[i] == picks[j]
  claim gain_of(candidates, saved, picks.without(j), no_saving)
    >= gain_of(candidates, saved, picks, no_saving)
}
