// The words that the claims on compact are written in. Those about forms are in core/legend.stet.
//
// Some of these look like the code that they check. They're kept apart from it, so that one slip
// can't change both.

import ./core/catalogue { can_be_kept_whole }
import ./core/legend { Prefix, has_namespace, shortest_size }
import ./core/naming { is_plain_label, max_label_size }
import ./core/options { Options }
import ./core/tree { ends_at_boundary }
import ./core/web_schemes { is_web_scheme }

// The bytes of the declarations, and of each identifier's shortest form.
pub spec fn total_length(identifiers: [Text], declared: [Prefix], options: Options) -> Int {
  declared.sum(prefix => prefix.label.size + prefix.namespace.size + options.declaration_overhead)
    + identifiers.sum(identifier => shortest_size(identifier, declared))
}

// Each added prefix reduces the total length, given all the others.
pub spec fn all_shorten(
  identifiers: [Text],
  agreed: [Prefix],
  added: [Prefix],
  options: Options,
) -> Bool {
  every at in 0..added.size {
    total_length(identifiers, agreed + added, options)
      < total_length(identifiers, agreed + added.without(at), options)
  }
}

// The total is no longer than with any one candidate in place of the added prefixes.
pub spec fn beats_any_one(
  identifiers: [Text],
  agreed: [Prefix],
  catalogue: [Prefix],
  added: [Prefix],
  options: Options,
) -> Bool {
  every prefix: Prefix {
    if is_labeled_candidate(prefix, identifiers, agreed, catalogue, options) {
      total_length(identifiers, agreed + added, options)
        <= total_length(identifiers, agreed + [prefix], options)
    }
  }
}

// A candidate with its known label, or else with one as long as the longest that can be made up.
pub spec fn is_labeled_candidate(
  prefix: Prefix,
  identifiers: [Text],
  agreed: [Prefix],
  catalogue: [Prefix],
  options: Options,
) -> Bool {
  is_candidate(prefix.namespace, identifiers, agreed, catalogue, options)
    and if known_label(prefix.namespace, identifiers, agreed, catalogue) is some(label) {
      prefix.label == label
    } else {
      prefix.label.size == max_label_size
    }
}

// This leaves out a beginning that's only shared by repeats of one identifier.
pub spec fn is_candidate(
  namespace: Str,
  identifiers: [Text],
  agreed: [Prefix],
  catalogue: [Prefix],
  options: Options,
) -> Bool {
  not has_namespace(agreed, namespace)
    and if has_namespace(catalogue, namespace) {
      ends_at_boundary(namespace, options.boundaries)
    } else {
      tree.is_shared_beginning(namespace, identifiers, options.boundaries)
        and not splits_a_namespace(namespace, catalogue, options)
    }
}

// It isn't catalogued, and is inside a catalogued namespace that has to be kept whole.
pub spec fn splits_a_namespace(beginning: Str, catalogue: [Prefix], options: Options) -> Bool {
  options.keep_namespaces_whole
    and not has_namespace(catalogue, beginning)
    and any entry in catalogue {
      can_be_kept_whole(entry.namespace, options.boundaries)
        and beginning.starts_with(entry.namespace)
    }
}

// It has its known label. Only if there's none does it have one that's made up.
pub spec fn is_rightly_labeled(
  prefix: Prefix,
  identifiers: [Text],
  agreed: [Prefix],
  catalogue: [Prefix],
) -> Bool {
  is_free(prefix.label, identifiers, agreed)
    and if known_label(prefix.namespace, identifiers, agreed, catalogue) is some(label) {
      prefix.label == label
    } else {
      is_made_up(prefix.label, agreed, catalogue) and not is_web_scheme(prefix.label)
    }
}

// The first of a namespace's catalogue labels that's free.
pub spec fn known_label(
  namespace: Str,
  identifiers: [Text],
  agreed: [Prefix],
  catalogue: [Prefix],
) -> Text? {
  catalogue.first_where(
    entry => entry.namespace == namespace and is_free(entry.label, identifiers, agreed)
  )?.label
}

// It's plain, and no reader could take it for a label that they know.
pub spec fn is_made_up(label: Str, agreed: [Prefix], catalogue: [Prefix]) -> Bool {
  is_plain_label(label)
    and (every prefix in agreed { not prefix.label.equals_no_case_ascii(label) })
    and every entry in catalogue { not entry.label.equals_no_case_ascii(label) }
}

pub spec fn is_free(label: Str, identifiers: [Text], agreed: [Prefix]) -> Bool {
  (every prefix in agreed { prefix.label != label })
    and every identifier in identifiers { not is_scheme(label, identifier) }
}

// The identifier begins with the label and a colon, in upper or lower case.
pub spec fn is_scheme(label: Str, identifier: Str) -> Bool {
  label.size < identifier.size
    and identifier[label.size] == ':'
    and every i in 0..label.size { identifier[i].lower_ascii() == label[i].lower_ascii() }
}

pub spec fn are_unlike(a: Prefix, b: Prefix) -> Bool {
  a.label != b.label and a.namespace != b.namespace
}

pub spec fn are_distinct(prefixes: [Prefix]) -> Bool {
  every j in 0..prefixes.size {
    every i in 0..j { are_unlike(prefixes[i], prefixes[j]) }
  }
}
