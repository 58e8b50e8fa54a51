// Why each offer has the right label, and no two have the same one.
//
// A known label has one meaning in the catalogue, and the namer is never allowed to make one up.

part of prefixes

spec fn Setting.known_label(self, namespace: Str) -> Text? {
  known_label(namespace, @sorted, @agreed, @catalogue)
}

spec fn Setting.may_make_up(self, label: Str) -> Bool {
  is_free(label, @sorted, @agreed) and is_made_up(label, @agreed, @catalogue)
}

spec fn Setting.has_labels(
  self,
  schemes: Set<Text>,
  agreed_legend: Legend,
  catalogue: Catalogue,
) -> Bool {
  are_schemes(schemes, @sorted)
    and agreed_legend.declares_exactly(@agreed)
    and @catalogue == catalogue.entries
}

spec fn are_schemes(schemes: Set<Text>, identifiers: [Str]) -> Bool {
  every label: Text {
    if not label.has(':') {
      schemes.has(label.lower_ascii())
        == any identifier in identifiers { is_scheme(label, identifier) }
    }
  }
}

// It's the branch's known label. If there's none, it's made up or missing.
spec fn is_label_for(branch: Branch, label: Text?, known: Map<Text, Text>, namer: Namer) -> Bool {
  if known.has(branch.namespace) { return label == known.get(branch.namespace) }
  made_up = label else return true
  is_plain_label(made_up) and not is_web_scheme(made_up) and not namer.has_taken(made_up)
}

spec fn are_made_up_once(labels: [Text?], branches: [Branch], known: Map<Text, Text>) -> Bool {
  labels.size == branches.size and every j in 0..labels.size {
    every i in 0..j {
      known.has(branches[i].namespace)
        or known.has(branches[j].namespace)
        or labels[i] is none
        or labels[i] != labels[j]
    }
  }
}

// The branch has its right label, or has none and wouldn't pay with the longest that it might get.
spec fn Setting.fits(self, branch: Branch, label: Text?, saved: [Length]) -> Bool {
  if label is some(text) {
    is_rightly_labeled(
      Prefix { label: text, namespace: branch.namespace },
      @sorted,
      @agreed,
      @catalogue,
    )
  } else {
    branch.start <= branch.end <= saved.size
      and gain_for(branch, @label_size(branch.namespace), saved, @options) <= 0
  }
}

spec fn Setting.all_fit(self, branches: [Branch], labels: [Text?], saved: [Length]) -> Bool {
  labels.size == branches.size and every at, branch in branches { @fits(branch, labels[at], saved) }
}

proof fn labels_differ(
  setting: Setting,
  branches: [Branch],
  labels: [Text?],
  known: Map<Text, Text>,
  saved: [Length],
) {
  require legend.are_declarable(setting.catalogue),
    branches.all_distinct(branch => branch.namespace)
  require every namespace: Text { known.get(namespace) == setting.known_label(namespace) }
  require setting.all_fit(branches, labels, saved), are_made_up_once(labels, branches, known)
  claim are_all_different(labels)
}

proof fn labels_ignore_identifier_order(setting: Setting, identifiers: [Text], namespace: Str) {
  require is_permutation(setting.sorted, identifiers)
  claim setting.known_label(namespace)
    == known_label(namespace, identifiers, setting.agreed, setting.catalogue)
  claim every label: Text {
    is_free(label, setting.sorted, setting.agreed) == is_free(label, identifiers, setting.agreed)
  }
}
