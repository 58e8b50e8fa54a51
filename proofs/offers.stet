// What's known of the offers, and how the selection's claims carry over to their prefixes.

part of prefixes

spec fn prefixes_of(offers: [Offer]) -> [Prefix] { offers.map(offer => offer.prefix) }

spec fn Offer.branch(self) -> Branch {
  Branch { namespace: @prefix.namespace, start: @range.start, end: @range.end }
}

spec fn Offer.is_fair(self, setting: Setting) -> Bool {
  setting.allows(@prefix.namespace)
    and setting.is_rightly_labeled(@prefix)
    and @is_priced(setting.sorted, setting.options)
}

// The range says truly what the prefix applies to, saves and costs.
spec fn Offer.is_priced(self, sorted: [Str], options: Options) -> Bool {
  @branch().is_range_in(sorted) and @has_true_sizes(options)
}

spec fn Offer.has_true_sizes(self, options: Options) -> Bool {
  Prefix { label, namespace } = @prefix
  @range.saving == namespace.size - label.size - 1
    and @range.cost == label.size + namespace.size + options.declaration_overhead
}

spec fn Offer.is_from(self, branches: [Branch], labels: [Text?], options: Options) -> Bool {
  @has_true_sizes(options) and any at, branch in branches {
    branch == @branch() and at < labels.size and labels[at] == @prefix.label
  }
}

spec fn are_in_order(offers: [Offer]) -> Bool {
  every j in 0..offers.size {
    every i in 0..j { tree.precedes(offers[i].branch(), offers[j].branch()) }
  }
}

spec fn ranges_of(offers: [Offer]) -> [PricedRange] { offers.map(offer => offer.range) }

spec fn prefixes_at(offers: [Offer], picks: [Int]) -> [Prefix] {
  require every pick in picks { 0 <= pick < offers.size }

  picks.map(pick => offers[pick].prefix)
}

spec fn are_priced(setting: Setting, offers: [Offer]) -> Bool {
  every offer in offers { offer.is_priced(setting.sorted, setting.options) }
}

spec fn can_choose_from(setting: Setting, offers: [Offer]) -> Bool {
  are_priced(setting, offers)
    and are_in_order(offers)
    and are_distinct(prefixes_of(offers))
    and every offer in offers {
      not offer.prefix.label.starts_with("<") and not offer.prefix.label.has(':')
    }
}

spec fn are_among(prefixes: [Prefix], offers: [Offer]) -> Bool {
  every prefix in prefixes {
    any offer in offers { offer.prefix == prefix }
  }
}

// Another choice of prefixes, which may be any list of any size.
spec data Rival { prefixes: List<Prefix> }

// No other choice of offers within the limit makes the total shorter.
spec fn is_unbeaten(setting: Setting, added: [Prefix], offers: [Offer], limit: Int) -> Bool {
  every rival: Rival {
    if are_among(rival.prefixes, offers) and rival.prefixes.size <= limit {
      setting.total_with(added) <= setting.total_with(rival.prefixes)
    }
  }
}

proof fn rivals_have_positions(setting: Setting, offers: [Offer], limit: Int, added: [Prefix]) {
  require every rival: Choice {
    if rival.is_among(offers.size) and rival.picks.size <= limit {
      setting.total_with(added) <= setting.total_with(prefixes_at(offers, rival.picks))
    }
  }

  claim is_unbeaten(setting, added, offers, limit)

  prove every rival: Rival {
    if are_among(rival.prefixes, offers) and rival.prefixes.size <= limit {
      setting.total_with(added) <= setting.total_with(rival.prefixes)
    }
  } by {
    choice = Choice {
      picks: rival.prefixes.map(prefix => prefixes_of(offers).find(prefix) else -1),
    }

    prove choice.is_among(offers.size)
  }
}

// What the selection calls a gain is how much shorter the total really is.
proof fn gain_is_true(setting: Setting, offers: [Offer], picks: [Int]) {
  require are_priced(setting, offers), are_gapless(setting, offers)
  require every pick in picks { 0 <= pick < offers.size }
  claim setting.total_with(prefixes_at(offers, picks))
    == setting.total_with([])
      - selection.gain_of(ranges_of(offers), setting.saved, picks, selection.no_saving)

  Setting { sorted, agreed, saved, options, .. } = setting
  added = prefixes_at(offers, picks)
  ranges = ranges_of(offers)
  prove every at in 0..saved.size {
    shortest_size(sorted[at], agreed) - shortest_size(sorted[at], agreed + added)
      == selection.saving_with(ranges, picks, at, max(saved[at], selection.no_saving))
        - max(saved[at], selection.no_saving)
  }

  prove added.sum(
    prefix => prefix.label.size + prefix.namespace.size + options.declaration_overhead
  ) == selection.cost_of(ranges, picks)
}

proof fn total_ignores_prefix_order(setting: Setting, a: [Prefix], b: [Prefix]) {
  require is_permutation(a, b)
  claim setting.total_with(a) == setting.total_with(b)

  prove every identifier in setting.sorted {
    shortest_size(identifier, setting.agreed + a) == shortest_size(identifier, setting.agreed + b)
  }
}

proof fn totals_ignore_identifier_order(
  identifiers: [Text],
  sorted: [Text],
  agreed: [Prefix],
  options: Options,
  added: [Prefix],
) {
  require is_permutation(sorted, identifiers)
  claim all_shorten(identifiers, agreed, added, options)
    == all_shorten(sorted, agreed, added, options)
  claim total_length(identifiers, agreed + added, options)
    == total_length(sorted, agreed + added, options)
  claim total_length(identifiers, agreed, options) == total_length(sorted, agreed, options)

  prove every at in 0..added.size {
    total_length(identifiers, agreed + added.without(at), options)
      == total_length(sorted, agreed + added.without(at), options)
  }
}

proof fn labels_ignore_identifier_order(setting: Setting, identifiers: [Text], namespace: Str) {
  require is_permutation(setting.sorted, identifiers)
  claim setting.known_label(namespace)
    == known_label(namespace, identifiers, setting.agreed, setting.catalogue.entries)
  claim every label: Text {
    is_free(label, setting.sorted, setting.agreed) == is_free(label, identifiers, setting.agreed)
  }
}

proof fn picks_carry_over(
  setting: Setting,
  offers: [Offer],
  picks: [Int],
  limit: Int,
  added: [Prefix],
) {
  require are_priced(setting, offers),
    are_gapless(setting, offers),
    limit >= 0,
    every pick in picks { 0 <= pick < offers.size }
  require is_permutation(added, prefixes_at(offers, picks))
  require selection.all_pay(ranges_of(offers), setting.saved, picks, selection.no_saving)
  require every rival: Choice {
    if rival.is_among(offers.size) and rival.picks.size <= limit {
      selection.gain_of(ranges_of(offers), setting.saved, rival.picks, selection.no_saving)
        <= selection.gain_of(ranges_of(offers), setting.saved, picks, selection.no_saving)
    }
  }

  claim all_shorten(setting.sorted, setting.agreed, added, setting.options)
  claim every rival: Choice {
    if rival.is_among(offers.size) and rival.picks.size <= limit {
      setting.total_with(added) <= setting.total_with(prefixes_at(offers, rival.picks))
    }
  }

  claim setting.total_with(added) <= setting.total_with([])

  picked = prefixes_at(offers, picks)
  total_ignores_prefix_order(setting, added, picked)
  gain_is_true(setting, offers, picks)
  prove every at in 0..added.size {
    setting.total_with(added) < setting.total_with(added.without(at))
  } by {
    if picked.find(added[at]) is some(same) {
      prove is_permutation(added.without(at), picked.without(same))
      gain_is_true(setting, offers, picks.without(same))
    }
  }

  prove every rival: Choice {
    if rival.is_among(offers.size) and rival.picks.size <= limit {
      setting.total_with(added) <= setting.total_with(prefixes_at(offers, rival.picks))
    }
  } by {
    gain_is_true(setting, offers, rival.picks)
  }
}
