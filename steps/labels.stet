// The second step, which labels the candidates. They're all labeled before any is picked, so that
// the search works with their true lengths.

part proofs/labels

import ../core/legend { Legend, Prefix }
import ../core/naming { Namer, is_plain_label }
import ../core/tree { Branch }
import ../core/web_schemes { is_web_scheme }
import ../terms { is_free, is_made_up, is_scheme, known_label }
import ./setting { Setting }

// Returns each branch's first free catalogue label, or else one that's made up. A branch that
// couldn't pay may get none.
pub fn labels_for(setting: Setting, agreed_legend: Legend, branches: [Branch]) -> List<Text?> {
  proved require agreed_legend.declares_exactly(setting.agreed)
  proved require branches.all_distinct(branch => branch.namespace)
    and every branch in branches { branch.start <= branch.end <= setting.saved.size }
  claim all_fit(setting, branches, result) and are_all_different(result)

  schemes = schemes_of(setting.sorted)
  known = known_labels(setting, agreed_legend, schemes)
  namer = Namer.new(setting.options.boundaries, reserved_labels(setting, agreed_legend, schemes))
  labels = hand_out(setting, branches, known, namer)
  proof labels_differ(setting, branches, labels, known)
  labels
}

// These are in lower case. No new label may be one, since a person would take a short form such as
// "doi:182" for an identifier such as "doi:10.1000/182".
fn schemes_of(identifiers: [Str]) -> Set<Text> {
  claim are_schemes(result, identifiers)

  var schemes = Set<Text>()
  for identifier in identifiers {
    if identifier.cut(':') is (scheme, some(_)) { schemes.add(scheme.lower_ascii()) }
  }

  schemes
}

// Returns the first free label of each catalogued namespace that has one.
fn known_labels(setting: Setting, agreed_legend: Legend, schemes: Set<Text>) -> Map<Text, Text> {
  proved require agreed_legend.declares_exactly(setting.agreed)
    and are_schemes(schemes, setting.sorted)
  claim every namespace: Text { result.get(namespace) == setting.known_label(namespace) }

  var known = Map<Text, Text>()
  for at, entry in setting.catalogue.entries {
    invariant every namespace: Text {
      known.get(namespace)
        == known_label(namespace, setting.sorted, setting.agreed, setting.catalogue.entries[..at])
    }

    is_taken =
      agreed_legend.namespace(entry.label) is not none or schemes.has(entry.label.lower_ascii())
    prove is_taken != is_free(entry.label, setting.sorted, setting.agreed)
    if not is_taken and not known.has(entry.namespace) { known[entry.namespace] = entry.label }
  }

  known
}

// Returns the labels that mustn't be made up. A made-up label is in lower case.
fn reserved_labels(setting: Setting, agreed_legend: Legend, take schemes: Set<Text>) -> Set<Text> {
  proved require agreed_legend.declares_exactly(setting.agreed)
    and are_schemes(schemes, setting.sorted)
  claim every label: Text {
    if is_plain_label(label) and not result.has(label) { may_make_up(setting, label) }
  }

  var reserved = schemes
  reserved.extend(agreed_legend.prefixes().map(prefix => prefix.label.lower_ascii()))
  reserved.extend(setting.catalogue.entries.map(entry => entry.label.lower_ascii()))

  // Without these steps, the claim takes a long search to prove.
  prove every prefix in setting.agreed { reserved.has(prefix.label.lower_ascii()) }
  prove every label: Text {
    if is_plain_label(label) { label.lower_ascii() == label }
  }

  reserved
}

// Returns each branch's known label. If it has none, one is made up, unless it couldn't pay even
// with its plain name.
fn hand_out(
  setting: Setting,
  branches: [Branch],
  known: Map<Text, Text>,
  take namer: Namer,
) -> List<Text?> {
  proved require every branch in branches { branch.start <= branch.end <= setting.saved.size }
  claim result.size == branches.size and are_made_up_once(result, branches, known)
  claim every at, branch in branches {
    result[at] is not none or setting.gain_for(branch, (old namer).name(branch.namespace).size) <= 0
  }

  claim every at, branch in branches { is_label_for(branch, result[at], known, old namer) }

  // Of those that have the same name, the one that would gain the most with it gets it.
  var ranking = List<(i128, Size)>()
  for at, branch in branches {
    invariant every entry in ranking { entry.1 < at and not known.has(branches[entry.1].namespace) }
    invariant every done in 0..at {
      known.has(branches[done].namespace)
        or setting.gain_for(branches[done], namer.name(branches[done].namespace).size) <= 0
        or any entry in ranking { entry.1 == done }
    }

    if known.has(branch.namespace) { continue }
    name = namer.name(branch.namespace)
    potential = setting.price(branch, name.size).gain_alone(setting.saved)
    if potential > 0 { ranking.push((-potential, at)) }
  }

  ranking.sort()

  var labels: List<Text?> = branches.map(branch => copy known.get(branch.namespace))
  for (_, at) in ranking {
    invariant every i, branch in branches {
      is_label_for(branch, labels[i], known, old namer)
        and if labels[i] is some(label) { known.has(branch.namespace) or namer.has_taken(label) }
    }

    invariant every label: Text {
      if (old namer).has_taken(label) { namer.has_taken(label) }
    }

    labels[at] = namer.label(branches[at].namespace)
  }

  labels
}

pub spec fn all_fit(setting: Setting, branches: [Branch], labels: [Text?]) -> Bool {
  labels.size == branches.size
    and every at, branch in branches { fits(setting, branch, labels[at]) }
}

// The branch has its right label, or has none and wouldn't pay with the longest that it might get.
spec fn fits(setting: Setting, branch: Branch, label: Text?) -> Bool {
  if label is some(text) {
    setting.is_rightly_labeled(Prefix { label: text, namespace: branch.namespace })
  } else {
    branch.start <= branch.end <= setting.saved.size
      and setting.gain_for(branch, setting.label_size(branch.namespace)) <= 0
  }
}

pub spec fn are_all_different(labels: [Text?]) -> Bool {
  every j in 0..labels.size {
    every i in 0..j { labels[i] is none or labels[i] != labels[j] }
  }
}
