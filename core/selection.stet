// Picks the priced ranges that save the most text, by dynamic programming over their tree.
//
// Picking the best one at a time wouldn't do, since a prefix that's the best alone can be a waste
// once those under it are picked. But what a subtree can gain depends on just two things: how many
// picks it may have, and which is the nearest pick above it. So each subtree is solved for every
// pair of those, from the leaves up.

part proofs/forest, proofs/gains, proofs/plans, proofs/search

// A difference between the sizes of two texts, or a sum of a few. Totals of these are i128s.
pub type Length = Int where -max_length <= it <= max_length

const max_length = 1 << 58

// What the selection knows of a prefix. It applies to the identifiers in start..end, each of which
// it makes `saving` bytes shorter than its plain text, and its declaration takes `cost` bytes.
pub data PricedRange { start: Size, end: Size, saving: Length, cost: Length }

// How much shorter the total is if this is the only pick. saved is as in select.
pub fn PricedRange.gain_alone(self, saved: [Length]) -> i128 {
  proved require @start <= @end <= saved.size
  claim result == @gain_over(saved, no_saving) and is_bounded(result)

  proof sum_bounds(
    saved[@start..@end],
    already => @step_over(already, no_saving),
    0,
    2 * max_length,
  )
  saved[@start..@end].sum(already => i128(max(@saving - already, 0))) - @cost
}

// Returns the positions of at most `limit` ranges that together save the most. None of them could
// be dropped without a loss. saved has what each identifier saves with no picks.
//
// Any two ranges are nested or apart, and each comes straight after those inside it.
pub fn select(ranges: [PricedRange], saved: [Length], limit: Size) -> List<Size> {
  proved require is_forest(ranges, saved.size)
  claim result.size <= limit
  claim every pick in result { pick < ranges.size }
  claim all_pay(ranges, saved, result, no_saving)
  claim every rival: Choice {
    if rival.is_among(ranges.size) and rival.picks.size <= limit {
      gain_of(ranges, saved, rival.picks, no_saving) <= gain_of(ranges, saved, result, no_saving)
    }
  }

  // The search with no limit is much quicker, so a generous limit shouldn't have to pay for more.
  unlimited = search(ranges, saved, Budget { slots: 0, slots_per_pick: 0 })
  if unlimited.size <= limit { return unlimited }
  search(ranges, saved, Budget { slots: limit, slots_per_pick: 1 })
}

// How many picks there's room for. If a pick takes no slots, there's room for all.
data Budget { slots: Size, slots_per_pick: Int } where 0 <= slots_per_pick <= 1

// A set of ranges' positions. Its parts are shared, so joining two sets copies neither.
type Picks = nothing | one(Size) | both(Frozen<Picks>, Frozen<Picks>)

type Plan { gain: i128, picks: Frozen<Picks> }
  claim @picks.value is not :nothing or @gain == 0

// The best plan for part of the tree with at most 0 slots, at most 1, and so on. The last plan also
// stands for any larger number.
type Plans = List<Plan>

// The plans for some neighboring subtrees. The pool is the ranges in them.
type Group { plans: Plans, pool: ProofOnly<List<Int>> }

// Siblings' plans, from left to right, that haven't all been merged yet. A merge makes a new plan
// for every number of slots, so it would be slow to merge each sibling into all those before it,
// and their picks would fill the memory. A pile waits until two groups are of about the same size.
type Pile = List<Group>

fn search(ranges: [PricedRange], saved: [Length], budget: Budget) -> List<Size> {
  proved require is_forest(ranges, saved.size)
  claim budget.slots_for(result.size) <= budget.slots
  claim every pick in result { pick < ranges.size }
  claim all_pay(ranges, saved, result, no_saving)
  claim every rival: Choice {
    if rival.is_among(ranges.size) and budget.slots_for(rival.picks.size) <= budget.slots {
      gain_of(ranges, saved, rival.picks, no_saving) <= gain_of(ranges, saved, result, no_saving)
    }
  }

  spec problem = Problem { ranges, saved, budget }

  parents = parents_of(ranges)

  // For each parent, the plans for its children so far. There's one pile for each possible nearest
  // pick: the parent itself, then each of its ancestors in turn, and lastly none.
  var finished = Map<Size, List<Pile>>()
  for index, _ in ranges {
    invariant problem.are_finished(finished, index)

    spec parent = parent_of(ranges, index)
    gains = gains_under_ancestors(ranges, parents, index, saved)
    piles = finished.swap_remove(index) else List.filled(gains.size + 1, Pile())
    children = plans_for_children(piles, budget, proof_only(problem), proof_only(index))
    edit siblings = finished.get_or_insert_by(parents[index], () => List.filled(gains.size, Pile()))
    prove problem.are_piled(siblings, parent, index)
    picks = Frozen.of(Picks.one(index))
    for nearest, gain in gains {
      invariant problem.are_partly_piled(siblings, index, nearest)

      spec floor = floors_at(ranges, parent)[nearest]
      top = Plan { gain, picks }
      plans = pick_or_skip(top, children[0], children[nearest + 1], budget)
      spec fork = Fork {
        top: index,
        alone: top,
        if_picked: children[0],
        if_skipped: children[nearest + 1],
      }

      proof subtree_is_solved(problem, fork, floor, plans)
      proof subtree_is_apart(problem, index)
      subtree = Group { plans, pool: proof_only(subtree_of(ranges, index)) }
      add_to_pile(edit siblings[nearest], subtree, budget, proof_only(problem), proof_only(floor))
    }

    prove problem.are_piled(siblings, parent, index + 1)
  }

  prove every position in 0..ranges.size {
    under(ranges, ranges.size, ranges.size).has(position)
  } by {
    root_has_subtree(ranges, position, position)
  }

  piles = finished.swap_remove(ranges.size) else return []
  plans = plans_for_children(piles, budget, proof_only(problem), proof_only(ranges.size))[0]
  proof last_is_best(problem, plans)
  positions(plans[plans.size - 1].picks)
}

// Returns the position of each range's parent. Those that have none get the root, which is the
// position after the last.
fn parents_of(ranges: [PricedRange]) -> List<Size> {
  claim are_parents(result, ranges)

  var parents = List<Size>(), orphans = List<Size>()
  for index, range in ranges {
    invariant parents.size == index and are_orphans(orphans, parents, ranges, index)

    while orphans.last() is some(child) and ranges[child].start >= range.start {
      invariant parents.size == index and are_orphans(orphans, parents, ranges, index)

      parents[child] = index
      _ = orphans.pop()
    }

    parents.push(ranges.size)
    orphans.push(index)
  }

  parents
}

// Returns what picking a range gains if the nearest pick above it is its parent, its
// grandparent and so on, and lastly if there's none.
//
// Its identifiers are counted as using it even if that ancestor would save more. Such a pick is a
// loss that's never chosen, and counting it in full keeps the gains under it from being overstated.
fn gains_under_ancestors(
  ranges: [PricedRange],
  parents: [Size],
  index: Size,
  saved: [Length],
) -> List<i128> {
  proved require index < ranges.size and are_parents(parents, ranges)
  proved require is_forest(ranges, saved.size)
  spec floors = floors_at(ranges, parent_of(ranges, index))

  claim terminates
  claim result.size == floors.size and every gain in result { is_bounded(gain) }
  claim every nearest, gain in result { gain == ranges[index].gain_over(saved, floors[nearest]) }

  range = ranges[index]
  covered = saved[range.start..range.end]
  counts = counts_of(covered, proof_only(range))

  var gains = List<i128>(), ancestor = parents[index]
  while ancestor < ranges.size {
    invariant floors[gains.size..] == floors_at(ranges, ancestor)

    decreases ranges.size - ancestor

    floor = ranges[ancestor].saving
    gains.push(range.gain_by_counts(counts, floor))
    ancestor = parents[ancestor]
  }

  gains.push(range.gain_alone(saved))
  gains
}

// Returns how many identifiers save each amount. There are few amounts, so each ancestor is quick.
fn counts_of(saved: [Length], range: ProofOnly<PricedRange>) -> Map<Length, Int> {
  claim total_count(result.entry_list()) == saved.size and every _, count in result { count >= 0 }
  claim every floor: Length {
    range.steps_over(result.entry_list(), floor)
      == saved.sum(already => range.step_over(already, floor))
  }

  var counts = Map<Length, Int>()
  for at, already in saved {
    invariant total_count(counts.entry_list()) == at
      and every _, count in counts { 0 <= count <= at }
    invariant every floor: Length {
      range.steps_over(counts.entry_list(), floor)
        == saved[..at].sum(each => range.step_over(each, floor))
    }

    counts.increment(already)
  }

  counts
}

fn PricedRange.gain_by_counts(self, counts: Map<Length, Int>, floor: Length) -> i128 {
  spec total = total_count(counts.entry_list())

  proved require total <= 1 << 56 and every _, count in counts { count >= 0 }
  claim result == @steps_over(counts.entry_list(), floor) - @cost and is_bounded(result)

  var gain = -i128(@cost)
  for already, count in counts {
    spec done = total - total_count(_rest.entry_list())

    invariant gain + @steps_over(_rest.entry_list(), floor)
      == @steps_over(counts.entry_list(), floor) - @cost
    invariant -2 * max_length * done <= gain + @cost <= 2 * max_length * done

    step = max(@saving, already) - max(floor, already)
    prove -2 * max_length * count <= count * step <= 2 * max_length * count
    gain += i128(count) * step
  }

  gain
}

// Returns the plans for a subtree, given those for its children if its top is picked and if it's
// skipped. A tie goes to skipping, so that every pick makes the total shorter.
fn pick_or_skip(top: Plan, if_picked: Plans, if_skipped: Plans, budget: Budget) -> Plans {
  proved require budget.allows(if_picked) and budget.allows(if_skipped)
  proved require is_bounded(top.gain) and are_bounded(if_picked)
  claim budget.allows(result) and is_pick_or_skip(result, top, if_picked, if_skipped, budget)

  most = min(max(if_picked.size - 1 + budget.slots_per_pick, if_skipped.size - 1), budget.slots)
  var plans = List.filled_by(most + 1, slots => copy within(if_skipped, slots))
  for slots in budget.slots_per_pick..plans.size {
    invariant every done in 0..min(slots, plans.size) {
      is_better_of(plans[done], top, if_picked, if_skipped, done, budget)
    }

    rest = within(if_picked, slots - budget.slots_per_pick)
    if top.gain + rest.gain > plans[slots].gain { plans[slots] = joined(top, rest) }
  }

  // Slots that gain nothing would only slow down share_slots.
  while plans.size > 1 and plans[plans.size - 1].gain == plans[plans.size - 2].gain {
    _ = plans.pop()
  }

  plans
}

// Adds the next sibling. Each group in the pile stays at least twice as large as the one after it.
fn add_to_pile(
  edit pile: Pile,
  take group: Group,
  budget: Budget,
  problem: ProofOnly<Problem>,
  floor: ProofOnly<Int>,
) {
  proved require problem.has_budget(budget)
  proved require problem.is_pile(pile, floor) and problem.fits_on(pile, group, floor)
  claim problem.is_pile(pile, floor) and pool_of(pile) == pool_of(old pile) + (old group).pool

  var last = group
  while pile.last() is some(below) and below.plans.size < 2 * last.plans.size {
    invariant problem.is_pile(pile, floor) and problem.fits_on(pile, last, floor)
    invariant pool_of(pile) + last.pool == pool_of(old pile) + (old group).pool

    last = merged(below, last, budget, problem, floor)
    _ = pile.pop()
  }

  pile.push(last)
}

// Returns the plans for all of a node's children, under each possible nearest pick.
fn plans_for_children(
  take piles: List<Pile>,
  budget: Budget,
  problem: ProofOnly<Problem>,
  node: ProofOnly<Int>,
) -> List<Plans> {
  proved require problem.has_budget(budget)
  proved require 0 <= node <= problem.ranges.size and problem.are_piled(piles, node, node)
  claim problem.are_solved(result, node)

  spec floors = floors_at(problem.ranges, node)
  var lists = List<Plans>()
  for nearest, pile in take piles {
    invariant lists.size == nearest and every at, plans in lists {
      problem.is_solved(plans, under(problem.ranges, node, node), floors[at])
    }

    lists.push(merge_pile(pile, budget, problem, proof_only(floors[nearest])))
  }

  lists
}

// Merges the smallest groups first.
fn merge_pile(
  take pile: Pile,
  budget: Budget,
  problem: ProofOnly<Problem>,
  floor: ProofOnly<Int>,
) -> Plans {
  proved require problem.has_budget(budget) and problem.is_pile(pile, floor)
  claim problem.is_solved(result, pool_of(old pile), floor)

  var last = pile.pop() else return [Plan { gain: 0, picks: Frozen.of(:nothing) }]
  while pile.pop() is some(below) {
    invariant problem.is_pile(pile, floor) and problem.fits_on(pile, last, floor)
    invariant pool_of(pile) + last.pool == pool_of(old pile)

    last = merged(below, last, budget, problem, floor)
  }

  last.plans
}

fn merged(
  left: Group,
  right: Group,
  budget: Budget,
  problem: ProofOnly<Problem>,
  floor: ProofOnly<Int>,
) -> Group {
  spec parts = Parts {
    left: left.plans,
    left_pool: left.pool,
    right: right.plans,
    right_pool: right.pool,
  }

  proved require problem.has_budget(budget) and problem.are_parts(parts, floor)
  claim result.pool == left.pool + right.pool
    and problem.is_solved(result.plans, result.pool, floor)

  plans = share_slots(left.plans, right.plans, budget)
  proof parts_are_solved(problem, parts, floor, plans)
  Group { plans, pool: proof_only(left.pool + right.pool) }
}

// Returns the plans for two separate parts of the tree, by trying each way to divide the slots.
fn share_slots(left: Plans, right: Plans, budget: Budget) -> Plans {
  proved require budget.allows(left) and budget.allows(right)
  proved require are_bounded(left) and are_bounded(right)
  claim budget.allows(result) and is_best_sharing(result, left, right, budget)

  most = min(left.size - 1 + right.size - 1, budget.slots)
  List.filled_by(most + 1, slots => best_share(left, right, slots))
}

fn best_share(left: Plans, right: Plans, slots: Size) -> Plan {
  proved require left.size > 0 and right.size > 0 and slots <= left.size - 1 + right.size - 1
  proved require are_bounded(left) and are_bounded(right)
  claim is_best_share(result, left, right, slots)

  var best = max(slots - (left.size - 1), 0)
  for share in best + 1..min(slots + 1, right.size) {
    invariant every other in max(slots - (left.size - 1), 0)..share {
      left[slots - other].gain + right[other].gain <= left[slots - best].gain + right[best].gain
    }

    if left[slots - share].gain + right[share].gain > left[slots - best].gain + right[best].gain {
      best = share
    }
  }

  joined(left[slots - best], right[best])
}

fn within(plans: Plans, slots: Size) -> read Plan {
  proved require plans.size > 0

  plans[min(slots, plans.size - 1)]
}

fn joined(a: Plan, b: Plan) -> Plan {
  proved require is_bounded(a.gain) and is_bounded(b.gain)
  claim is_join(result, a, b)

  if a.picks.value is :nothing { return b }
  if b.picks.value is :nothing { return a }
  Plan { gain: a.gain + b.gain, picks: Frozen.of(:both(a.picks, b.picks)) }
}

fn positions(picks: Frozen<Picks>) -> List<Size> {
  claim terminates
  claim result == listed(picks)

  var found = List<Size>(), waiting: List<Frozen<Picks>> = [picks]
  while waiting.pop() is some(next) {
    invariant found + listed_from_top(waiting) == listed(picks)
    decreases waiting.sum(each => node_count(each))

    match next.value {
      :nothing => {}
      :one(position) => found.push(position)
      :both(a, b) => waiting.extend([b, a])
    }
  }

  found
}

// Each range applies to some of the identifiers. It comes after those that are inside it, and
// after those that are wholly before it.
pub spec fn is_forest(ranges: [PricedRange], identifier_count: Int) -> Bool {
  (every range in ranges {
    range.start < range.end <= identifier_count and range.cost >= 0
  })
    and every j in 0..ranges.size {
      every i in 0..j {
        ranges[i].end <= ranges[j].start or ranges[i].is_inside(ranges[j])
      }
    }
}

pub spec fn PricedRange.is_inside(self, outer: PricedRange) -> Bool {
  outer.start <= @start and @end <= outer.end
}

// This is no more than anything saves, so it stands for having no pick above.
pub const no_saving = -max_length

// The most that identifier `at` saves: by one of the picks, or else `least`.
pub spec fn saving_with(ranges: [PricedRange], picks: [Int], at: Int, least: Int) -> Int {
  opaque

  claim result >= least
  claim every pick in picks {
    if applies(ranges, pick, at) { result >= ranges[pick].saving }
  }

  claim result == least
    or any pick in picks { applies(ranges, pick, at) and result == ranges[pick].saving }

  last = picks.last() else return least
  others = saving_with(ranges, picks[..picks.size - 1], at, least)
  if applies(ranges, last, at) { max(others, ranges[last].saving) } else { others }
}

pub spec fn applies(ranges: [PricedRange], pick: Int, at: Int) -> Bool {
  0 <= pick < ranges.size and ranges[pick].start <= at < ranges[pick].end
}

// What the picks add to the savings, if a pick above them already saves `floor` on each identifier.
pub spec fn benefit_of(ranges: [PricedRange], saved: [Length], picks: [Int], floor: Int) -> Int {
  range_list(0, saved.size)
    .sum(at => saving_with(ranges, picks, at, max(saved[at], floor)) - max(saved[at], floor))
}

pub spec fn cost_of(ranges: [PricedRange], picks: [Int]) -> Int {
  picks.sum(pick => if 0 <= pick < ranges.size { ranges[pick].cost } else { 0 })
}

pub spec fn gain_of(ranges: [PricedRange], saved: [Length], picks: [Int], floor: Int) -> Int {
  benefit_of(ranges, saved, picks, floor) - cost_of(ranges, picks)
}

// Without any one of the picks, the gain would be less.
pub spec fn all_pay(ranges: [PricedRange], saved: [Length], picks: [Int], floor: Int) -> Bool {
  every at in 0..picks.size {
    gain_of(ranges, saved, picks.without(at), floor) < gain_of(ranges, saved, picks, floor)
  }
}

// Any list of positions, of any size.
pub spec data Choice { picks: List<Int> }

pub spec fn Choice.is_among(self, count: Int) -> Bool {
  every pick in @picks { 0 <= pick < count }
}
