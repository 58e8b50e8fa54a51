// The labels that readers know already. Unlike agreed prefixes, they're only declared if they pay.

import ./legend { Legend, Prefix, PrefixError, are_declarable, has_namespace }
import ./tree { Branch, ends_at_boundary }
import ./web_schemes { is_empty_web_address }

// An ordered list of prefixes in which each label has one meaning.
pub type Catalogue {
  pub readonly entries: List<Prefix>,
  // The same prefixes, for looking namespaces up.
  legend: Legend,
}
  claim are_declarable(@entries) and @legend.declares_exactly(@entries)
  claim every namespace: Text {
    @legend.has_namespace(namespace) == has_namespace(@entries, namespace)
  }

// Refuses just what a legend would, whether or not anything would use the entry.
pub fn Catalogue.of(entries: [Prefix]) -> Catalogue fails PrefixError {
  claim succeeds == are_declarable(entries)
  claim if succeeds { result.entries == entries }

  Catalogue { entries, legend: Legend.of(entries) }
}

pub fn Catalogue.has_namespace(self, namespace: Str) -> Bool {
  claim result == has_namespace(@entries, namespace)

  @legend.has_namespace(namespace)
}

// Whether the text begins with a catalogued namespace that can be kept whole. An empty web address
// can't, as it begins so many identifiers that it would rule out most new prefixes.
pub fn Catalogue.encloses(self, text: Str, boundaries: AsciiSet) -> Bool {
  claim result == any entry in @entries {
    can_be_kept_whole(entry.namespace, boundaries) and text.starts_with(entry.namespace)
  }

  @legend.any_namespace_of(
    text,
    namespace => is_cut_at_boundary(namespace, boundaries) and not is_empty_web_address(namespace),
  )
}

// Returns a branch for each namespace that ends at a boundary and begins some identifier.
pub fn Catalogue.branches(self, sorted: [Str], boundaries: AsciiSet) -> List<Branch> {
  proved require tree.is_ascending(sorted)
  claim result.all_distinct(branch => branch.namespace)
  claim every branch in result {
    has_namespace(@entries, branch.namespace)
      and ends_at_boundary(branch.namespace, boundaries)
      and branch.is_range_in(sorted)
  }

  claim every entry in @entries {
    if ends_at_boundary(entry.namespace, boundaries) and tree.begins_any(entry.namespace, sorted) {
      any branch in result { branch.namespace == entry.namespace }
    }
  }

  namespaces = @legend.all_namespaces()
  var found = List<Branch>()
  for at, namespace in namespaces {
    invariant found.all_distinct(branch => branch.namespace)
      and every branch in found { namespaces[..at].has(branch.namespace) }

    if not is_cut_at_boundary(namespace, boundaries) { continue }
    if tree.branch_for(namespace, sorted) is some(branch) { found.push(branch) }
  }

  prove every entry in @entries { namespaces.has(entry.namespace) }
  found
}

fn is_cut_at_boundary(namespace: Str, boundaries: AsciiSet) -> Bool {
  namespace.bytes.last() is some(last) and boundaries.has(last)
}

pub spec fn can_be_kept_whole(namespace: Str, boundaries: AsciiSet) -> Bool {
  ends_at_boundary(namespace, boundaries) and namespace != "http://" and namespace != "https://"
}
