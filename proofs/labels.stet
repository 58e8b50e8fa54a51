// Why each offer has the right label, and no two have the same one.
//
// A known label has one meaning in the catalogue, and the namer is never allowed to make one up.

part of prefixes

spec fn may_make_up(setting: Setting, label: Str) -> Bool {
  is_free(label, setting.sorted, setting.agreed)
    and is_made_up(label, setting.agreed, setting.catalogue.entries)
}

spec fn are_schemes(schemes: Set<Text>, identifiers: [Str]) -> Bool {
  every label: Text {
    if not label.has(':') {
      schemes.has(label.lower_ascii())
        == any identifier in identifiers { is_scheme(label, identifier) }
    }
  }
}

// It's the branch's known label. If there's none, it's made up or missing.
spec fn is_label_for(branch: Branch, label: Text?, known: Map<Text, Text>, namer: Namer) -> Bool {
  if known.has(branch.namespace) { return label == known.get(branch.namespace) }
  made_up = label else return true
  is_plain_label(made_up) and not is_web_scheme(made_up) and not namer.has_taken(made_up)
}

spec fn are_made_up_once(labels: [Text?], branches: [Branch], known: Map<Text, Text>) -> Bool {
  labels.size == branches.size and every j in 0..labels.size {
    every i in 0..j {
      known.has(branches[i].namespace)
        or known.has(branches[j].namespace)
        or labels[i] is none
        or labels[i] != labels[j]
    }
  }
}

// The branch has its right label, or has none and wouldn't pay with the longest that it might get.
spec fn fits(setting: Setting, branch: Branch, label: Text?) -> Bool {
  if label is some(text) {
    setting.is_rightly_labeled(Prefix { label: text, namespace: branch.namespace })
  } else {
    branch.start <= branch.end <= setting.saved.size
      and setting.gain_for(branch, setting.label_size(branch.namespace)) <= 0
  }
}

spec fn all_fit(setting: Setting, branches: [Branch], labels: [Text?]) -> Bool {
  labels.size == branches.size
    and every at, branch in branches { fits(setting, branch, labels[at]) }
}

proof fn labels_differ(
  setting: Setting,
  branches: [Branch],
  labels: [Text?],
  known: Map<Text, Text>,
) {
  require legend.are_declarable(setting.catalogue.entries),
    branches.all_distinct(branch => branch.namespace)
  require every namespace: Text { known.get(namespace) == setting.known_label(namespace) }
  require all_fit(setting, branches, labels), are_made_up_once(labels, branches, known)
  claim are_all_different(labels)
}

proof fn labels_ignore_identifier_order(setting: Setting, identifiers: [Text], namespace: Str) {
  require is_permutation(setting.sorted, identifiers)
  claim setting.known_label(namespace)
    == known_label(namespace, identifiers, setting.agreed, setting.catalogue.entries)
  claim every label: Text {
    is_free(label, setting.sorted, setting.agreed) == is_free(label, identifiers, setting.agreed)
  }
}
