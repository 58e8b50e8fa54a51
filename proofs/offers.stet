// What's known of the offers, and how the selection's claims carry over to their prefixes.

part of prefixes

spec fn prefixes_of(offers: [Offer]) -> [Prefix] { offers.map(offer => offer.prefix) }

spec fn Offer.branch(self) -> Branch {
  Branch { namespace: @prefix.namespace, start: @candidate.start, end: @candidate.end }
}

// The prefix may be added, and the candidate says truly what it applies to, saves and costs.
spec fn Offer.is_fair(self, sorted: [Str], agreed: Legend, options: Options) -> Bool {
  Prefix { label, namespace } = @prefix
  ends_at_boundary(namespace, options.boundaries)
    and not agreed.has_namespace(namespace)
    and is_plain_label(label)
    and is_free(label, sorted, agreed)
    and @branch().is_range_in(sorted)
    and @candidate.saving == namespace.size - label.size - 1
    and @candidate.cost == label.size + namespace.size + options.declaration_overhead
}

spec fn are_in_order(offers: [Offer]) -> Bool {
  every j in 0..offers.size {
    every i in 0..j { tree.precedes(offers[i].branch(), offers[j].branch()) }
  }
}

spec fn is_free(label: Str, identifiers: [Str], agreed: Legend) -> Bool {
  agreed.namespace(label) is none
    and every identifier in identifiers { not is_scheme(label, identifier) }
}
