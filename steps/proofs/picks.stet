// How the selection's claims about its picks carry over to the prefixes of those offers.

part of choice

spec fn ranges_of(offers: [Offer]) -> [PricedRange] { offers.map(offer => offer.range) }

spec fn prefixes_at(offers: [Offer], picks: [Int]) -> [Prefix] {
  require every pick in picks { 0 <= pick < offers.size }

  picks.map(pick => offers[pick].prefix)
}

proof fn rivals_have_positions(setting: Setting, offers: [Offer], limit: Int, added: [Prefix]) {
  require every rival: Choice {
    if rival.is_among(offers.size) and rival.picks.size <= limit {
      setting.total_with(added) <= setting.total_with(prefixes_at(offers, rival.picks))
    }
  }

  claim is_unbeaten(setting, added, offers, limit)

  prove every rival: Rival {
    if are_among(rival.prefixes, offers) and rival.prefixes.size <= limit {
      setting.total_with(added) <= setting.total_with(rival.prefixes)
    }
  } by {
    choice = Choice {
      picks: rival.prefixes.map(prefix => prefixes_of(offers).find(prefix) else -1),
    }

    prove choice.is_among(offers.size)
  }
}

// What the selection calls a gain is how much shorter the total really is.
proof fn gain_is_true(setting: Setting, offers: [Offer], picks: [Int]) {
  require are_priced(setting, offers), are_gapless(setting, offers)
  require every pick in picks { 0 <= pick < offers.size }
  claim setting.total_with(prefixes_at(offers, picks))
    == setting.total_with([])
      - selection.gain_of(ranges_of(offers), setting.saved, picks, selection.no_saving)

  Setting { sorted, agreed, saved, options, .. } = setting
  added = prefixes_at(offers, picks)
  ranges = ranges_of(offers)
  prove every at in 0..saved.size {
    shortest_size(sorted[at], agreed) - shortest_size(sorted[at], agreed + added)
      == selection.saving_with(ranges, picks, at, max(saved[at], selection.no_saving))
        - max(saved[at], selection.no_saving)
  }

  prove added.sum(
    prefix => prefix.label.size + prefix.namespace.size + options.declaration_overhead
  ) == selection.cost_of(ranges, picks)
}

proof fn total_ignores_prefix_order(setting: Setting, a: [Prefix], b: [Prefix]) {
  require is_permutation(a, b)
  claim setting.total_with(a) == setting.total_with(b)

  prove every identifier in setting.sorted {
    shortest_size(identifier, setting.agreed + a) == shortest_size(identifier, setting.agreed + b)
  }
}

proof fn picks_carry_over(
  setting: Setting,
  offers: [Offer],
  picks: [Int],
  limit: Int,
  added: [Prefix],
) {
  require are_priced(setting, offers),
    are_gapless(setting, offers),
    limit >= 0,
    every pick in picks { 0 <= pick < offers.size }
  require is_permutation(added, prefixes_at(offers, picks))
  require selection.all_pay(ranges_of(offers), setting.saved, picks, selection.no_saving)
  require every rival: Choice {
    if rival.is_among(offers.size) and rival.picks.size <= limit {
      selection.gain_of(ranges_of(offers), setting.saved, rival.picks, selection.no_saving)
        <= selection.gain_of(ranges_of(offers), setting.saved, picks, selection.no_saving)
    }
  }

  claim all_shorten(setting.sorted, setting.agreed, added, setting.options)
  claim every rival: Choice {
    if rival.is_among(offers.size) and rival.picks.size <= limit {
      setting.total_with(added) <= setting.total_with(prefixes_at(offers, rival.picks))
    }
  }

  claim setting.total_with(added) <= setting.total_with([])

  picked = prefixes_at(offers, picks)
  total_ignores_prefix_order(setting, added, picked)
  gain_is_true(setting, offers, picks)
  prove every at in 0..added.size {
    setting.total_with(added) < setting.total_with(added.without(at))
  } by {
    if picked.find(added[at]) is some(same) {
      prove is_permutation(added.without(at), picked.without(same))
      gain_is_true(setting, offers, picks.without(same))
    }
  }

  prove every rival: Choice {
    if rival.is_among(offers.size) and rival.picks.size <= limit {
      setting.total_with(added) <= setting.total_with(prefixes_at(offers, rival.picks))
    }
  } by {
    gain_is_true(setting, offers, rival.picks)
  }
}
