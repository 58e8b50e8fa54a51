// Why each candidate has the right label, and no two have the same one.
//
// A known label has one meaning in the catalogue, and the namer is never allowed to make one up.

part of labels

spec fn may_make_up(setting: Setting, label: Str) -> Bool {
  is_free(label, setting.sorted, setting.agreed)
    and is_made_up(label, setting.agreed, setting.catalogue.entries)
}

spec fn are_schemes(schemes: Set<Text>, identifiers: [Str]) -> Bool {
  every label: Text {
    if not label.has(':') {
      schemes.has(label.lower_ascii())
        == any identifier in identifiers { is_scheme(label, identifier) }
    }
  }
}

// It's the branch's known label. If there's none, it's made up or missing.
spec fn is_label_for(branch: Branch, label: Text?, known: Map<Text, Text>, namer: Namer) -> Bool {
  if known.has(branch.namespace) { return label == known.get(branch.namespace) }
  made_up = label else return true
  is_plain_label(made_up) and not is_web_scheme(made_up) and not namer.has_taken(made_up)
}

spec fn are_made_up_once(labels: [Text?], branches: [Branch], known: Map<Text, Text>) -> Bool {
  labels.size == branches.size and every j in 0..labels.size {
    every i in 0..j {
      known.has(branches[i].namespace)
        or known.has(branches[j].namespace)
        or labels[i] is none
        or labels[i] != labels[j]
    }
  }
}

proof fn labels_differ(
  setting: Setting,
  branches: [Branch],
  labels: [Text?],
  known: Map<Text, Text>,
) {
  require legend.are_declarable(setting.catalogue.entries),
    branches.all_distinct(branch => branch.namespace)
  require every namespace: Text { known.get(namespace) == setting.known_label(namespace) }
  require all_fit(setting, branches, labels), are_made_up_once(labels, branches, known)
  claim are_all_different(labels)
}
