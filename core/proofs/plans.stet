// What the functions that combine plans work out, whatever the plans are for.

part of selection

spec fn listed(picks: Picks) -> [Int] {
  match picks {
    :nothing => []
    :one(position) => [position]
    :both(a, b) => listed(a) + listed(b)
  }
}

spec fn listed_from_top(stack: [Frozen<Picks>]) -> [Int] {
  top = stack.last() else return []
  listed(top) + listed_from_top(stack[..stack.size - 1])
}

spec fn node_count(picks: Picks) -> Int {
  claim result >= 1

  if picks is :both(a, b) { 1 + node_count(a) + node_count(b) } else { 1 }
}

// This is more than the longest list of identifiers could save, and two of it fit in an i128.
const max_gain: i128 = 1 << 120

spec fn is_bounded(gain: Int) -> Bool { -max_gain <= gain <= max_gain }

spec fn are_bounded(plans: [Plan]) -> Bool {
  every plan in plans { is_bounded(plan.gain) }
}

spec fn Budget.allows(self, plans: [Plan]) -> Bool { 1 <= plans.size <= @slots + 1 }

spec fn Budget.slots_for(self, picks: Int) -> Int {
  if @slots_per_pick == 0 { 0 } else { picks }
}

spec fn plan_within(plans: [Plan], slots: Int) -> Plan {
  require plans.size > 0 and slots >= 0

  plans[min(slots, plans.size - 1)]
}

spec fn is_join(plan: Plan, a: Plan, b: Plan) -> Bool {
  plan.gain == a.gain + b.gain and listed(plan.picks) == listed(a.picks) + listed(b.picks)
}

// The plan picks the top if there's a slot for it and that gains strictly more than skipping it.
spec fn is_better_of(
  plan: Plan,
  top: Plan,
  if_picked: [Plan],
  if_skipped: [Plan],
  slots: Int,
  budget: Budget,
) -> Bool {
  require if_picked.size > 0 and if_skipped.size > 0 and slots >= 0

  skip = plan_within(if_skipped, slots)
  left = slots - budget.slots_per_pick
  if left >= 0 and top.gain + plan_within(if_picked, left).gain > skip.gain {
    is_join(plan, top, plan_within(if_picked, left))
  } else {
    identical(plan, skip)
  }
}

spec fn is_pick_or_skip(
  plans: [Plan],
  top: Plan,
  if_picked: [Plan],
  if_skipped: [Plan],
  budget: Budget,
) -> Bool {
  require plans.size > 0 and if_picked.size > 0 and if_skipped.size > 0

  (every slots, plan in plans {
    is_better_of(plan, top, if_picked, if_skipped, slots, budget)
  })
    and every slots in 0..=budget.slots {
      plan_within(plans, slots).gain >= plan_within(if_skipped, slots).gain
        and if slots >= budget.slots_per_pick {
          plan_within(plans, slots).gain
            >= top.gain + plan_within(if_picked, slots - budget.slots_per_pick).gain
        } else {
          true
        }
    }
}

// The plan comes from one way to divide the slots, and no way gains more.
spec fn is_best_share(plan: Plan, left: [Plan], right: [Plan], slots: Int) -> Bool {
  (any share in 0..right.size {
    0 <= slots - share < left.size and is_join(plan, left[slots - share], right[share])
  })
    and every share in 0..right.size {
      not (0 <= slots - share < left.size)
        or left[slots - share].gain + right[share].gain <= plan.gain
    }
}

spec fn is_best_sharing(plans: [Plan], left: [Plan], right: [Plan], budget: Budget) -> Bool {
  plans.size - 1 == min(left.size - 1 + right.size - 1, budget.slots)
    and every slots, plan in plans { is_best_share(plan, left, right, slots) }
}
