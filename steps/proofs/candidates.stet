// Why no candidate that's worth having is overlooked.

part of pipeline

// Each candidate is offered, or wouldn't pay with the longest label that it might get.
spec fn leaves_none_out(setting: Setting, offers: [Offer]) -> Bool {
  every namespace: Text {
    if setting.could_use(namespace) {
      any branch: Branch {
        branch.namespace == namespace
          and branch.is_range_in(setting.sorted)
          and (setting.gain_for(branch, setting.label_size(namespace)) <= 0
            or any offer in offers { offer.branch() == branch })
      }
    }
  }
}

proof fn none_is_left_out(setting: Setting, branches: [Branch], labels: [Text?], offers: [Offer]) {
  require every branch in branches { branch.is_range_in(setting.sorted) }
  require has_every_candidate(setting, branches), all_fit(setting, branches, labels)
  require are_offered(setting, branches, labels, offers)
  claim leaves_none_out(setting, offers)
}

proof fn unused_prefix_saves_nothing(setting: Setting, prefix: Prefix) {
  require not tree.begins_any(prefix.namespace, setting.sorted)
  claim setting.total_with([]) <= setting.total_with([prefix])
}

// With a gap, the true gain may be less.
proof fn gain_for_is_true(setting: Setting, branch: Branch, prefix: Prefix) {
  require branch.is_range_in(setting.sorted), prefix.namespace == branch.namespace

  spec gain = setting.gain_for(branch, prefix.label.size)
  claim setting.total_with([prefix]) >= setting.total_with([]) - gain
  claim is_web_scheme(prefix.label) or setting.total_with([prefix]) == setting.total_with([]) - gain

  sizes_fall(setting, branch, prefix, setting.saved.size)
}

proof fn sizes_fall(setting: Setting, branch: Branch, prefix: Prefix, until: Int) {
  require 0 <= until <= setting.saved.size
  require branch.is_range_in(setting.sorted), prefix.namespace == branch.namespace

  spec fall = setting.sorted[..until].sum(identifier => shortest_size(identifier, setting.agreed))
    - setting.sorted[..until].sum(
      identifier => shortest_size(identifier, setting.agreed + [prefix])
    )
  spec priced_fall = setting.saved[min(branch.start, until)..min(branch.end, until)].sum(
    already => max(branch.namespace.size - prefix.label.size - 1 - already, 0)
  )
  claim fall <= priced_fall and (is_web_scheme(prefix.label) or fall == priced_fall)

  decreases until

  if until > 0 { sizes_fall(setting, branch, prefix, until - 1) }
}

// The best offers are no worse than the candidate's own offer, whose label is no longer.
proof fn no_one_candidate_is_better(
  setting: Setting,
  identifiers: [Text],
  offers: [Offer],
  limit: Int,
  added: [Prefix],
) {
  require is_permutation(setting.sorted, identifiers), limit > 0
  require are_priced(setting, offers), every offer in offers { offer.is_fair(setting) }
  require leaves_none_out(setting, offers)
  require setting.total_with(added) <= setting.total_with([]),
    is_unbeaten(setting, added, offers, limit)
  claim beats_any_one(
    identifiers, setting.agreed, setting.catalogue.entries, added, setting.options,
  )

  Setting { sorted, agreed, options, .. } = setting
  catalogue = setting.catalogue.entries
  prove every offer in offers {
    setting.total_with(added) <= setting.total_with([offer.prefix])
      and (setting.known_label(offer.prefix.namespace) == offer.prefix.label
        or (setting.known_label(offer.prefix.namespace) is none
          and setting.total_with(added)
            <= setting.total_with([]) - setting.gain_for(offer.branch(), max_label_size)))
  } by {
    alone = Rival { prefixes: [offer.prefix] }
    prove setting.total_with(added) <= setting.total_with(alone.prefixes)
    gain_for_is_true(setting, offer.branch(), offer.prefix)
  }

  prove every prefix: Prefix {
    if is_labeled_candidate(prefix, identifiers, agreed, catalogue, options) {
      setting.total_with(added) <= total_length(identifiers, agreed + [prefix], options)
    }
  } by {
    prove is_candidate(prefix.namespace, sorted, agreed, catalogue, options)
    labels_ignore_identifier_order(setting, identifiers, prefix.namespace)
    if not tree.begins_any(prefix.namespace, sorted) {
      unused_prefix_saves_nothing(setting, prefix)
    }

    prove every branch: Branch {
      if branch.namespace == prefix.namespace and branch.is_range_in(sorted) {
        setting.total_with([prefix])
          >= setting.total_with([]) - setting.gain_for(branch, prefix.label.size)
      }
    } by {
      gain_for_is_true(setting, branch, prefix)
    }

    totals_ignore_identifier_order(identifiers, sorted, agreed, options, [prefix])
  }
}
