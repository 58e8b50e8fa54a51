// The labels that readers know already. Unlike agreed prefixes, they're only declared if they pay.

import ./legend { Legend, Prefix, PrefixError, are_declarable }

// An ordered list of prefixes in which each label has one meaning.
pub type Catalogue { pub readonly entries: List<Prefix> }
  claim are_declarable(@entries)

// Refuses just what a legend would, whether or not anything would use the entry.
pub fn Catalogue.of(entries: [Prefix]) -> Catalogue fails PrefixError {
  claim succeeds == are_declarable(entries)
  claim if succeeds { result.entries == entries }

  _ = Legend.of(entries)
  Catalogue { entries }
}
