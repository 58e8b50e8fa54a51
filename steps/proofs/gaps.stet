// Why trying an offer both ways finds the best choice.
//
// A rival either lacks the offer, and is no better than the search that skipped it, or has it, and
// is no better than the search that took it as agreed.

part of choice

// It can write every identifier that begins with its namespace.
spec fn is_gapless(prefix: Prefix, identifiers: [Str]) -> Bool {
  every identifier in identifiers {
    can_write(identifier, prefix.label, prefix.namespace)
      == identifier.starts_with(prefix.namespace)
  }
}

spec fn are_gapless(setting: Setting, offers: [Offer]) -> Bool {
  every offer in offers { is_gapless(offer.prefix, setting.sorted) }
}

spec fn web_schemes_among(offers: [Offer]) -> Int {
  has_http = any offer in offers { offer.prefix.label == "http" }
  has_https = any offer in offers { offer.prefix.label == "https" }
  (if has_http { 1 } else { 0 }) + (if has_https { 1 } else { 0 })
}

// The offers are this prefix and the others, which are all unlike it.
spec fn is_split(offers: [Offer], prefix: Prefix, others: [Offer]) -> Bool {
  are_among([prefix], offers)
    and (every other in others { are_unlike(other.prefix, prefix) and offers.has(other) })
    and every offer in offers { offer.prefix == prefix or others.has(offer) }
}

proof fn others_remain(setting: Setting, offers: [Offer], at: Int, others: [Offer]) {
  require 0 <= at < offers.size, others == offers[..at] + offers[at + 1..]
  require can_choose_from(setting, offers), is_web_scheme(offers[at].prefix.label)
  claim can_choose_from(setting, others) and is_split(offers, offers[at].prefix, others)
  claim web_schemes_among(others) < web_schemes_among(offers)
}

proof fn picked_is_valid(
  offers: [Offer],
  prefix: Prefix,
  others: [Offer],
  rest: [Prefix],
  picked: [Prefix],
) {
  require is_split(offers, prefix, others), is_permutation(picked, [prefix] + rest)
  require are_distinct(rest), are_among(rest, others)
  claim are_distinct(picked) and are_among(picked, offers)
}

// The prefix that was tried both ways, the other offers, and what the two searches found. if_picked
// is the prefix and the rest, in any order.
spec data Ways {
  prefix: Prefix,
  others: List<Offer>,
  if_skipped: List<Prefix>,
  rest: List<Prefix>,
  if_picked: List<Prefix>,
}

proof fn one_way_is_best(
  setting: Setting,
  after: Setting,
  offers: [Offer],
  limit: Int,
  ways: Ways,
) {
  spec prefix = ways.prefix
  spec others = ways.others

  require after.extends(setting, [prefix])
  require is_split(offers, prefix, others), is_permutation(ways.if_picked, [prefix] + ways.rest)
  require is_unbeaten(setting, ways.if_skipped, others, limit)
  require is_unbeaten(after, ways.rest, others, limit - 1)
  require ways.rest.size < limit, are_among(ways.rest, others)
  require all_shorten(after.sorted, after.agreed, ways.rest, after.options)

  claim if setting.total_with(ways.if_picked) < setting.total_with(ways.if_skipped) {
    is_unbeaten(setting, ways.if_picked, offers, limit)
      and all_shorten(setting.sorted, setting.agreed, ways.if_picked, setting.options)
  } else {
    is_unbeaten(setting, ways.if_skipped, offers, limit)
  }

  Ways { if_skipped, rest, if_picked, .. } = ways
  prove every rival: Rival {
    if are_among(rival.prefixes, offers) and rival.prefixes.size <= limit {
      min(setting.total_with(if_picked), setting.total_with(if_skipped))
        <= setting.total_with(rival.prefixes)
    }
  } by {
    remaining = Rival { prefixes: rival.prefixes.filter(each => each != prefix) }
    prove are_among(remaining.prefixes, others)
    if rival.prefixes.has(prefix) { once_is_enough(setting, after, prefix, rival.prefixes) }
  }

  // The rest alone are a rival of the search that skipped, so beating that shows the prefix pays.
  prove setting.total_with(if_skipped) <= setting.total_with(Rival { prefixes: rest }.prefixes)
  if setting.total_with(if_picked) < setting.total_with(if_skipped) {
    all_picked_pay(setting, after, prefix, rest, if_picked)
  }
}

proof fn picked_is_as_agreed(
  setting: Setting,
  after: Setting,
  prefix: Prefix,
  rest: [Prefix],
  picked: [Prefix],
) {
  require after.extends(setting, [prefix]), is_permutation(picked, [prefix] + rest)
  claim setting.total_with(picked) == after.total_with(rest)

  total_ignores_prefix_order(setting, picked, [prefix] + rest)
}

// A rival may have the prefix several times.
proof fn once_is_enough(setting: Setting, after: Setting, prefix: Prefix, rival: [Prefix]) {
  spec remaining = rival.filter(each => each != prefix)

  require after.extends(setting, [prefix]), rival.has(prefix)

  claim remaining.size < rival.size
  claim after.total_with(remaining) <= setting.total_with(rival)

  prove every identifier in setting.sorted {
    shortest_size(identifier, setting.agreed + [prefix] + remaining)
      == shortest_size(identifier, setting.agreed + rival)
  }

  cost_falls(prefix, rival, setting.options)
}

proof fn cost_falls(prefix: Prefix, rival: [Prefix], options: Options) {
  spec kept = if rival.has(prefix) { [prefix] } else { [] }

  claim total_length([], kept + rival.filter(each => each != prefix), options)
    <= total_length([], rival, options)

  decreases rival.size

  if rival.size > 0 { cost_falls(prefix, rival[..rival.size - 1], options) }
}

proof fn all_picked_pay(
  setting: Setting,
  after: Setting,
  prefix: Prefix,
  rest: [Prefix],
  picked: [Prefix],
) {
  require after.extends(setting, [prefix]), is_permutation(picked, [prefix] + rest)
  require all_shorten(after.sorted, after.agreed, rest, after.options)
  require setting.total_with(picked) < setting.total_with(rest)

  claim all_shorten(setting.sorted, setting.agreed, picked, setting.options)

  picked_is_as_agreed(setting, after, prefix, rest, picked)
  prove every at in 0..picked.size {
    setting.total_with(picked) < setting.total_with(picked.without(at))
  } by {
    if rest.find(picked[at]) is some(same) {
      picked_is_as_agreed(setting, after, prefix, rest.without(same), picked.without(at))
    } else {
      total_ignores_prefix_order(setting, picked.without(at), rest)
    }
  }
}
