// Why the search finds the best picks, and why each of them pays.
//
// A pool is the ranges in some part of the tree, and a floor is what the nearest pick above
// them saves. Each list of plans that the search makes is solved for its pool and floor.

part of selection

spec data Problem { ranges: List<PricedRange>, saved: List<Length>, budget: Budget }

spec fn Problem.is_valid(self) -> Bool {
  is_forest(@ranges, @saved.size) and @saved.size <= 1 << 56
}

spec fn Problem.has_budget(self, budget: Budget) -> Bool { @is_valid() and @budget == budget }

spec fn Problem.gain(self, picks: [Int], floor: Int) -> Int {
  gain_of(@ranges, @saved, picks, floor)
}

spec fn Problem.allows(self, picks: [Int], pool: [Int], slots: Int) -> Bool {
  @budget.slots_for(picks.size) <= slots and every pick in picks { pool.has(pick) }
}

// The plan is allowed, gains what it says and has no pick that it could do without.
spec fn Problem.is_sound(self, plan: Plan, pool: [Int], floor: Int, slots: Int) -> Bool {
  picks = listed(plan.picks)
  @allows(picks, pool, slots)
    and plan.gain == @gain(picks, floor)
    and all_pay(@ranges, @saved, picks, floor)
}

spec fn Problem.is_unbeaten(self, gain: Int, pool: [Int], floor: Int, slots: Int) -> Bool {
  opaque

  every rival: Choice {
    not @allows(rival.picks, pool, slots) or @gain(rival.picks, floor) <= gain
  }
}

spec fn Problem.is_solved(self, plans: [Plan], pool: [Int], floor: Int) -> Bool {
  opaque

  claim if result { @budget.allows(plans) and are_bounded(plans) }

  @budget.allows(plans)
    and are_bounded(plans)
    and (every slots, plan in plans { @is_sound(plan, pool, floor, slots) })
    and every slots in 0..=@budget.slots {
      @is_unbeaten(plan_within(plans, slots).gain, pool, floor, slots)
    }
}

// There are solved plans for the node's children, under each possible nearest pick.
spec fn Problem.are_solved(self, lists: [Plans], node: Int) -> Bool {
  require 0 <= node <= @ranges.size

  floors = floors_at(@ranges, node)
  lists.size == floors.size and every nearest, plans in lists {
    @is_solved(plans, under(@ranges, node, node), floors[nearest])
  }
}

spec fn pool_of(pile: [Group]) -> [Int] {
  last = pile.last() else return []
  pool_of(pile[..pile.size - 1]) + last.pool
}

// The group is solved, and comes after everything in the pile.
spec fn Problem.fits_on(self, pile: [Group], group: Group, floor: Int) -> Bool {
  @is_solved(group.plans, group.pool, floor) and are_apart(@ranges, pool_of(pile), group.pool)
}

// Each group fits on those before it.
spec fn Problem.is_pile(self, pile: [Group], floor: Int) -> Bool {
  last = pile.last() else return true
  @is_pile(pile[..pile.size - 1], floor) and @fits_on(pile[..pile.size - 1], last, floor)
}

// There's a pile of the node's children before `until`, under each possible nearest pick.
spec fn Problem.are_piled(self, piles: [Pile], node: Int, until: Int) -> Bool {
  require 0 <= until <= node <= @ranges.size

  floors = floors_at(@ranges, node)
  piles.size == floors.size and every nearest, pile in piles {
    @is_pile(pile, floors[nearest]) and pool_of(pile) == under(@ranges, node, until)
  }
}

// The first `done` piles for the top's parent take in the top's subtree, and the others don't yet.
spec fn Problem.are_partly_piled(self, piles: [Pile], top: Int, done: Int) -> Bool {
  require 0 <= top < @ranges.size

  parent = parent_of(@ranges, top)
  floors = floors_at(@ranges, parent)
  piles.size == floors.size and every nearest, pile in piles {
    @is_pile(pile, floors[nearest])
      and pool_of(pile) == under(@ranges, parent, if nearest < done { top + 1 } else { top })
  }
}

// Each node from `until` on has its piles, unless none of its children comes before that.
spec fn Problem.are_finished(self, finished: Map<Size, List<Pile>>, until: Int) -> Bool {
  require 0 <= until and @ranges.size <= 1 << 56

  every node in until..=@ranges.size {
    if finished.get(node) is some(piles) {
      @are_piled(piles, node, until)
    } else {
      under(@ranges, node, until).is_empty()
    }
  }
}

// What solved plans say about one number of slots and one choice of picks.
proof fn use_solved(
  problem: Problem,
  plans: [Plan],
  pool: [Int],
  floor: Int,
  slots: Int,
  picks: [Int],
) {
  require problem.is_solved(plans, pool, floor), 0 <= slots <= problem.budget.slots
  claim problem.is_sound(plan_within(plans, slots), pool, floor, slots)
  claim if problem.allows(picks, pool, slots) {
    problem.gain(picks, floor) <= plan_within(plans, slots).gain
  }
}

proof fn use_unbeaten(
  problem: Problem,
  gain: Int,
  pool: [Int],
  floor: Int,
  slots: Int,
  rival: Choice,
) {
  require problem.is_unbeaten(gain, pool, floor, slots)
  claim if problem.allows(rival.picks, pool, slots) { problem.gain(rival.picks, floor) <= gain }
}

proof fn nothing_is_solved(problem: Problem, plans: [Plan], pool: [Int], floor: Int) {
  about problem.is_solved(plans, pool, floor)
  claim if pool.is_empty() and plans.size == 1 and plans[0].picks.value is :nothing {
    problem.is_solved(plans, pool, floor)
  }

  benefit_of_nothing(problem.ranges, problem.saved, floor)
}

// Such plans are bounded too, since each gains no less than picking nothing, and no more than the
// greatest saving on every identifier.
proof fn best_are_solved(problem: Problem, plans: [Plan], pool: [Int], floor: Int) {
  require problem.is_valid(), problem.budget.allows(plans)
  require every slots, plan in plans { problem.is_sound(plan, pool, floor, slots) }
  require every slots in 0..=problem.budget.slots {
    problem.is_unbeaten(plan_within(plans, slots).gain, pool, floor, slots)
  }

  claim problem.is_solved(plans, pool, floor)

  Problem { ranges, saved, .. } = problem
  benefit_of_nothing(ranges, saved, floor)
  prove every slots, plan in plans { 0 <= plan.gain <= max_gain } by {
    use_unbeaten(problem, plan_within(plans, slots).gain, pool, floor, slots, Choice { picks: [] })
    benefit_is_bounded(ranges, saved, listed(plan.picks), floor)
  }
}

// Two parts of the tree.

proof fn gain_of_parts(problem: Problem, floor: Int, left: [Int], right: [Int]) {
  require are_apart(problem.ranges, left, right)
  claim problem.gain(left + right, floor) == problem.gain(left, floor) + problem.gain(right, floor)

  benefit_of_parts(problem.ranges, problem.saved, floor, left + right, left, right)
}

proof fn parts_all_pay(problem: Problem, floor: Int, left: [Int], right: [Int]) {
  require are_apart(problem.ranges, left, right)
  require all_pay(problem.ranges, problem.saved, left, floor),
    all_pay(problem.ranges, problem.saved, right, floor)
  claim all_pay(problem.ranges, problem.saved, left + right, floor)

  prove every at in 0..left.size + right.size {
    problem.gain((left + right).without(at), floor) < problem.gain(left + right, floor)
  } by {
    if at < left.size {
      gain_of_parts(problem, floor, left.without(at), right)
    } else {
      gain_of_parts(problem, floor, left, right.without(at - left.size))
    }
  }
}

// Two parts of the tree that share no identifier, each with its solved plans.
spec data Parts { left: List<Plan>, left_pool: List<Int>, right: List<Plan>, right_pool: List<Int> }

spec fn Problem.are_parts(self, parts: Parts, floor: Int) -> Bool {
  are_apart(@ranges, parts.left_pool, parts.right_pool)
    and @is_solved(parts.left, parts.left_pool, floor)
    and @is_solved(parts.right, parts.right_pool, floor)
}

proof fn share_is_sound(problem: Problem, parts: Parts, floor: Int, plan: Plan, slots: Int) {
  require problem.are_parts(parts, floor), is_best_share(plan, parts.left, parts.right, slots)
  claim problem.is_sound(plan, parts.left_pool + parts.right_pool, floor, slots)

  Parts { left, left_pool, right, right_pool } = parts
  prove every share in 0..right.size {
    if 0 <= slots - share < left.size and is_join(plan, left[slots - share], right[share]) {
      problem.is_sound(plan, left_pool + right_pool, floor, slots)
    }
  } by {
    use_solved(problem, left, left_pool, floor, slots - share, [])
    use_solved(problem, right, right_pool, floor, share, [])
    gain_of_parts(problem, floor, listed(left[slots - share].picks), listed(right[share].picks))
    parts_all_pay(problem, floor, listed(left[slots - share].picks), listed(right[share].picks))
  }
}

// A rival divides its slots in some way, and the plan is at least as good as that one.
proof fn share_is_unbeaten(
  problem: Problem,
  parts: Parts,
  floor: Int,
  plan: Plan,
  slots: Int,
  rival: [Int],
) {
  spec most = min(slots, parts.left.size - 1 + parts.right.size - 1)

  require problem.are_parts(parts, floor), is_best_share(plan, parts.left, parts.right, most)
  require slots <= problem.budget.slots,
    problem.allows(rival, parts.left_pool + parts.right_pool, slots)

  claim problem.gain(rival, floor) <= plan.gain

  Parts { left, left_pool, right, right_pool } = parts
  on_left = rival.filter(pick => left_pool.has(pick))
  on_right = rival.filter(pick => not left_pool.has(pick))
  prove on_left.size + on_right.size == rival.size
  prove cost_of(problem.ranges, rival)
    == cost_of(problem.ranges, on_left) + cost_of(problem.ranges, on_right)
  benefit_of_parts(problem.ranges, problem.saved, floor, rival, on_left, on_right)

  left_needs = problem.budget.slots_for(on_left.size)
  right_needs = problem.budget.slots_for(on_right.size)
  share = max(min(right_needs, right.size - 1), most - (left.size - 1))
  use_solved(problem, left, left_pool, floor, max(most - share, left_needs), on_left)
  use_solved(problem, right, right_pool, floor, max(share, right_needs), on_right)
}

// A subtree shares no identifier with its earlier siblings.
proof fn subtree_is_apart(problem: Problem, top: Int) {
  spec ranges = problem.ranges

  require problem.is_valid(), 0 <= top < ranges.size

  claim are_apart(ranges, under(ranges, parent_of(ranges, top), top), subtree_of(ranges, top))

  earlier_siblings_are_before(ranges, problem.saved.size, top, top)
  under_is_inside(ranges, problem.saved.size, top, top)
}

proof fn parts_are_solved(problem: Problem, parts: Parts, floor: Int, plans: [Plan]) {
  spec pool = parts.left_pool + parts.right_pool

  require problem.is_valid(), problem.are_parts(parts, floor)
  require is_best_sharing(plans, parts.left, parts.right, problem.budget)

  claim problem.is_solved(plans, pool, floor)

  prove every slots, plan in plans { problem.is_sound(plan, pool, floor, slots) } by {
    share_is_sound(problem, parts, floor, plan, slots)
  }

  prove every slots in 0..=problem.budget.slots {
    problem.is_unbeaten(plan_within(plans, slots).gain, pool, floor, slots)
  } by {
    prove every rival: Choice {
      if problem.allows(rival.picks, pool, slots) {
        problem.gain(rival.picks, floor) <= plan_within(plans, slots).gain
      }
    } by {
      share_is_unbeaten(problem, parts, floor, plan_within(plans, slots), slots, rival.picks)
    }
  }

  best_are_solved(problem, plans, pool, floor)
}

// A range and those under it.

// A range as a plan of its own, and its children's solved plans if it's picked and if it isn't.
spec data Fork { top: Int, alone: Plan, if_picked: List<Plan>, if_skipped: List<Plan> }

spec fn Problem.is_fork(self, fork: Fork, floor: Int) -> Bool {
  top = fork.top
  @is_valid()
    and 0 <= top < @ranges.size
    and listed(fork.alone.picks) == [top]
    and fork.alone.gain == @ranges[top].gain_over(@saved, floor)
    and @is_solved(fork.if_picked, under(@ranges, top, top), @ranges[top].saving)
    and @is_solved(fork.if_skipped, under(@ranges, top, top), floor)
}

proof fn gain_with_top(problem: Problem, floor: Int, top: Int, rest: [Int]) {
  require problem.is_valid(), are_inside(problem.ranges, rest, top)

  spec range = problem.ranges[top]
  spec counted = range.gain_over(problem.saved, floor) + problem.gain(rest, range.saving)

  claim if floor <= range.saving {
    counted == problem.gain([top] + rest, floor)
  } else {
    counted <= problem.gain(rest, floor)
  }

  if floor <= range.saving {
    benefit_with_top(problem.ranges, problem.saved, floor, [top] + rest, top, rest)
  } else {
    benefit_with_useless_top(problem.ranges, problem.saved, floor, [top] + rest, top, rest)
  }
}

// The top pays because picking it beat every plan that skips it, including the rest by themselves.
proof fn choice_is_sound(problem: Problem, fork: Fork, floor: Int, plan: Plan, slots: Int) {
  require problem.is_fork(fork, floor), 0 <= slots <= problem.budget.slots
  require is_better_of(plan, fork.alone, fork.if_picked, fork.if_skipped, slots, problem.budget)
  claim problem.is_sound(plan, subtree_of(problem.ranges, fork.top), floor, slots)

  Fork { top, alone, if_picked, if_skipped } = fork
  pool = under(problem.ranges, top, top)
  saving = problem.ranges[top].saving
  left = slots - problem.budget.slots_per_pick
  if left >= 0
      and alone.gain + plan_within(if_picked, left).gain > plan_within(if_skipped, slots).gain {
    rest = listed(plan_within(if_picked, left).picks)
    use_solved(problem, if_picked, pool, saving, left, [])
    use_solved(problem, if_skipped, pool, floor, slots, rest)
    prove are_inside(problem.ranges, rest, top) by {
      under_is_inside(problem.ranges, problem.saved.size, top, top)
    }

    gain_with_top(problem, floor, top, rest)

    // A top that saved less than the floor would have lost to the rest by themselves.
    prove floor <= saving and problem.gain(rest, floor) < plan.gain

    picks = [top] + rest
    prove listed(plan.picks) == picks and plan.gain == problem.gain(picks, floor)
    prove every at in 0..picks.size { problem.gain(picks.without(at), floor) < plan.gain } by {
      if at > 0 { gain_with_top(problem, floor, top, rest.without(at - 1)) }
    }
  }
}

proof fn choice_is_unbeaten(problem: Problem, fork: Fork, floor: Int, slots: Int, rival: [Int]) {
  require problem.is_fork(fork, floor), slots <= problem.budget.slots
  require problem.allows(rival, subtree_of(problem.ranges, fork.top), slots)

  spec left = slots - problem.budget.slots_per_pick

  claim problem.gain(rival, floor) <= plan_within(fork.if_skipped, slots).gain
    or (left >= 0
      and problem.gain(rival, floor) <= fork.alone.gain + plan_within(fork.if_picked, left).gain)

  Fork { top, if_picked, if_skipped, .. } = fork
  pool = under(problem.ranges, top, top)
  range = problem.ranges[top]
  if rival.has(top) {
    rest = rival.filter(pick => pick != top)
    prove rest.size < rival.size and is_union(rival, [top], rest)
    prove cost_of(problem.ranges, rival) >= range.cost + cost_of(problem.ranges, rest)
    prove are_inside(problem.ranges, rest, top) by {
      under_is_inside(problem.ranges, problem.saved.size, top, top)
    }

    if floor <= range.saving {
      benefit_with_top(problem.ranges, problem.saved, floor, rival, top, rest)
      use_solved(problem, if_picked, pool, range.saving, left, rest)
    } else {
      benefit_with_useless_top(problem.ranges, problem.saved, floor, rival, top, rest)
      use_solved(problem, if_skipped, pool, floor, slots, rest)
    }
  } else {
    use_solved(problem, if_skipped, pool, floor, slots, rival)
  }
}

proof fn subtree_is_solved(problem: Problem, fork: Fork, floor: Int, plans: [Plan]) {
  require problem.is_fork(fork, floor), problem.budget.allows(plans)
  require is_pick_or_skip(plans, fork.alone, fork.if_picked, fork.if_skipped, problem.budget)
  claim problem.is_solved(plans, subtree_of(problem.ranges, fork.top), floor)

  pool = subtree_of(problem.ranges, fork.top)
  prove every slots, plan in plans { problem.is_sound(plan, pool, floor, slots) } by {
    choice_is_sound(problem, fork, floor, plan, slots)
  }

  prove every slots in 0..=problem.budget.slots {
    problem.is_unbeaten(plan_within(plans, slots).gain, pool, floor, slots)
  } by {
    prove every rival: Choice {
      if problem.allows(rival.picks, pool, slots) {
        problem.gain(rival.picks, floor) <= plan_within(plans, slots).gain
      }
    } by {
      choice_is_unbeaten(problem, fork, floor, slots, rival.picks)
    }
  }

  best_are_solved(problem, plans, pool, floor)
}

// The whole tree.

proof fn last_is_best(problem: Problem, plans: [Plan]) {
  spec count = problem.ranges.size
  spec pool = under(problem.ranges, count, count)

  require problem.is_solved(plans, pool, no_saving),
    every position in 0..count { pool.has(position) }

  claim problem.is_sound(plans[plans.size - 1], pool, no_saving, problem.budget.slots)
  claim every rival: Choice {
    if rival.is_among(count)
        and problem.budget.slots_for(rival.picks.size) <= problem.budget.slots {
      problem.gain(rival.picks, no_saving) <= plans[plans.size - 1].gain
    }
  } by {
    use_solved(problem, plans, pool, no_saving, problem.budget.slots, rival.picks)
  }
}
