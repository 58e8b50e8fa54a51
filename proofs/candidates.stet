// Why no candidate that's worth having is overlooked.

part of prefixes

// What a branch gains by itself, with a label of this size.
spec fn gain_for(branch: Branch, label_size: Int, saved: [Length], options: Options) -> Int {
  require branch.start <= branch.end <= saved.size

  size = branch.namespace.size
  saved[branch.start..branch.end].sum(already => max(size - label_size - 1 - already, 0))
    - (label_size + size + options.declaration_overhead)
}

// Each branch before `until` is offered, if it has a label and pays with it.
spec fn are_offered(
  offers: [Offer],
  branches: [Branch],
  labels: [Text?],
  until: Int,
  saved: [Length],
  options: Options,
) -> Bool {
  require until <= branches.size == labels.size,
    every branch in branches { branch.start <= branch.end <= saved.size }

  every at in 0..until {
    if labels[at] is some(label) and gain_for(branches[at], label.size, saved, options) > 0 {
      any offer in offers { offer.branch() == branches[at] }
    }
  }
}

// The longest label that a candidate might get.
spec fn Setting.label_size(self, namespace: Str) -> Int {
  @known_label(namespace)?.size else max_label_size
}

// The namespace is a candidate, and begins some identifier.
spec fn Setting.could_use(self, namespace: Str) -> Bool {
  is_candidate(namespace, @sorted, @agreed, @catalogue, @options)
    and tree.begins_any(namespace, @sorted)
}

spec fn Setting.has_every_candidate(self, branches: [Branch]) -> Bool {
  every namespace: Text {
    if @could_use(namespace) {
      any branch in branches { branch.namespace == namespace }
    }
  }
}

// Each candidate is offered, or wouldn't pay with the longest label that it might get.
spec fn Setting.leaves_none_out(self, offers: [Offer], saved: [Length]) -> Bool {
  require @sorted.size == saved.size

  every namespace: Text {
    if @could_use(namespace) {
      any branch: Branch {
        branch.namespace == namespace
          and branch.is_range_in(@sorted)
          and (gain_for(branch, @label_size(namespace), saved, @options) <= 0
            or any offer in offers { offer.branch() == branch })
      }
    }
  }
}

proof fn none_is_left_out(
  setting: Setting,
  branches: [Branch],
  labels: [Text?],
  saved: [Length],
  offers: [Offer],
) {
  require setting.sorted.size == saved.size,
    every branch in branches { branch.is_range_in(setting.sorted) }
  require setting.has_every_candidate(branches), setting.all_fit(branches, labels, saved)
  require are_offered(offers, branches, labels, branches.size, saved, setting.options)
  claim setting.leaves_none_out(offers, saved)
}

proof fn unused_prefix_saves_nothing(setting: Setting, prefix: Prefix) {
  require not tree.begins_any(prefix.namespace, setting.sorted)
  claim setting.total_with([]) <= setting.total_with([prefix])
}

// With a gap, the true gain may be less.
proof fn gain_for_is_true(setting: Setting, saved: [Length], branch: Branch, prefix: Prefix) {
  require are_savings(saved, setting.sorted, setting.agreed)
  require branch.is_range_in(setting.sorted), prefix.namespace == branch.namespace

  spec gain = gain_for(branch, prefix.label.size, saved, setting.options)
  claim setting.total_with([prefix]) >= setting.total_with([]) - gain
  claim is_web_scheme(prefix.label) or setting.total_with([prefix]) == setting.total_with([]) - gain

  sizes_fall(setting, saved, branch, prefix, saved.size)
}

proof fn sizes_fall(setting: Setting, saved: [Length], branch: Branch, prefix: Prefix, until: Int) {
  require are_savings(saved, setting.sorted, setting.agreed), 0 <= until <= saved.size
  require branch.is_range_in(setting.sorted), prefix.namespace == branch.namespace

  spec fall = setting.sorted[..until].sum(identifier => shortest_size(identifier, setting.agreed))
    - setting.sorted[..until].sum(
      identifier => shortest_size(identifier, setting.agreed + [prefix])
    )
  spec priced_fall = saved[min(branch.start, until)..min(branch.end, until)].sum(
    already => max(branch.namespace.size - prefix.label.size - 1 - already, 0)
  )
  claim fall <= priced_fall and (is_web_scheme(prefix.label) or fall == priced_fall)

  decreases until

  if until > 0 { sizes_fall(setting, saved, branch, prefix, until - 1) }
}

// The best offers are no worse than the candidate's own offer, whose label is no longer.
proof fn no_one_candidate_is_better(
  setting: Setting,
  identifiers: [Text],
  offers: [Offer],
  saved: [Length],
  limit: Int,
  added: [Prefix],
) {
  require is_permutation(setting.sorted, identifiers), limit > 0
  require setting.is_priced(offers, saved), every offer in offers { offer.is_fair(setting) }
  require setting.leaves_none_out(offers, saved)
  require setting.total_with(added) <= setting.total_with([]),
    setting.is_unbeaten(added, offers, limit)
  claim beats_any_one(identifiers, setting.agreed, setting.catalogue, added, setting.options)

  Setting { sorted, agreed, catalogue, options } = setting
  prove every offer in offers {
    setting.total_with(added) <= setting.total_with([offer.prefix])
      and (setting.known_label(offer.prefix.namespace) == offer.prefix.label
        or (setting.known_label(offer.prefix.namespace) is none
          and setting.total_with(added)
            <= setting.total_with([]) - gain_for(offer.branch(), max_label_size, saved, options)))
  } by {
    alone = Rival { prefixes: [offer.prefix] }
    prove setting.total_with(added) <= setting.total_with(alone.prefixes)
    gain_for_is_true(setting, saved, offer.branch(), offer.prefix)
  }

  prove every prefix: Prefix {
    if is_labeled_candidate(prefix, identifiers, agreed, catalogue, options) {
      setting.total_with(added) <= total_length(identifiers, agreed + [prefix], options)
    }
  } by {
    prove is_candidate(prefix.namespace, sorted, agreed, catalogue, options)
    labels_ignore_identifier_order(setting, identifiers, prefix.namespace)
    if not tree.begins_any(prefix.namespace, sorted) {
      unused_prefix_saves_nothing(setting, prefix)
    }

    prove every branch: Branch {
      if branch.namespace == prefix.namespace and branch.is_range_in(sorted) {
        setting.total_with([prefix])
          >= setting.total_with([]) - gain_for(branch, prefix.label.size, saved, options)
      }
    } by {
      gain_for_is_true(setting, saved, branch, prefix)
    }

    totals_ignore_identifier_order(identifiers, sorted, agreed, options, [prefix])
  }
}
