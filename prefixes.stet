// Shortens long identifiers, such as web addresses and resource paths, with a few named prefixes.
//
// `compact` chooses the prefixes and rewrites the identifiers. The Legend that it returns expands
// them again, and shortens any that come later. Lengths are in UTF-8 bytes.

pub module

must not panic
must terminate

part proofs/candidates, proofs/gaps, proofs/labels, proofs/offers

import ./core/catalogue { Catalogue }
import ./core/legend { can_write, has_namespace, plain_form, shortest_size }
import ./core/naming { Namer, is_plain_label, max_label_size }
import ./core/options
import ./core/selection { Choice, Length, PricedRange }
import ./core/tree { Branch, ends_at_boundary }
import ./core/web_schemes { is_web_scheme }
import ./terms {
  all_shorten, are_distinct, are_unlike, beats_any_one, is_candidate, is_free, is_labeled_candidate,
  is_made_up, is_rightly_labeled, is_scheme, known_label, splits_a_namespace, total_length,
}

pub type Options = options.Options
pub type Prefix = legend.Prefix
pub type Legend = legend.Legend
pub type PrefixError = legend.PrefixError
pub type ExpandError = legend.ExpandError

// A ready-made catalogue for linked data, to pass to `compact` or to extend.
pub const well_known: List<Prefix> = [
  Prefix { label: "rdf", namespace: "http://www.w3.org/1999/02/22-rdf-syntax-ns#" },
  Prefix { label: "rdfs", namespace: "http://www.w3.org/2000/01/rdf-schema#" },
  Prefix { label: "xsd", namespace: "http://www.w3.org/2001/XMLSchema#" },
  Prefix { label: "owl", namespace: "http://www.w3.org/2002/07/owl#" },
  Prefix { label: "skos", namespace: "http://www.w3.org/2004/02/skos/core#" },
  Prefix { label: "dcterms", namespace: "http://purl.org/dc/terms/" },
  Prefix { label: "foaf", namespace: "http://xmlns.com/foaf/0.1/" },
  Prefix { label: "schema", namespace: "https://schema.org/" },
  Prefix { label: "doi", namespace: "https://doi.org/" },
]

pub data Compaction {
  // All the declarations: the agreed prefixes in their order, and then the new ones.
  legend: Legend,
  // The new prefixes alone, in order of their namespaces.
  added: List<Prefix>,
  // The form of each identifier, in the order they were given.
  forms: List<Text>,
}

// Adds at most `limit` prefixes to the agreed ones, and writes each identifier in its shortest
// form. An identifier counts as often as it appears. The catalogue has labels that readers know
// already. Only it and the agreed prefixes can make this fail.
pub fn compact(
  identifiers: [Text],
  limit: Size,
  agreed: [Prefix] = [],
  options: Options = Options {},
  catalogue: [Prefix] = [],
) -> Compaction fails PrefixError {
  claim succeeds == (legend.are_declarable(agreed) and legend.are_declarable(catalogue))
  claim if succeeds {
    result.forms.size == identifiers.size
      and every i, form in result.forms { result.legend.reads_as(form, identifiers[i]) }
  }

  claim if succeeds { result.legend.declares_exactly(agreed + result.added) }

  // Each form is as short as the declarations allow, and uses a prefix only if that's shorter.
  claim if succeeds {
    every i, form in result.forms {
      form.size == shortest_size(identifiers[i], agreed + result.added)
        and (form.bytes == plain_form(identifiers[i])
          or form.size < plain_form(identifiers[i]).size)
    }
  }

  claim if succeeds { result.added.size <= limit }
  claim if succeeds {
    every prefix in result.added { ends_at_boundary(prefix.namespace, options.boundaries) }
  }

  claim if succeeds {
    every prefix in result.added { not splits_a_namespace(prefix.namespace, catalogue, options) }
  }

  // Without any one of the new prefixes the total would be longer, and with none it's no shorter.
  claim if succeeds { all_shorten(identifiers, agreed, result.added, options) }
  claim if succeeds {
    total_length(identifiers, agreed + result.added, options)
      <= total_length(identifiers, agreed, options)
  }

  // It can't just add nothing. The claims on best_of compare it with sets of several prefixes.
  claim if succeeds and limit > 0 {
    beats_any_one(identifiers, agreed, catalogue, result.added, options)
  }

  // A new prefix shares neither its label nor its namespace with any other.
  claim if succeeds { are_distinct(result.added) }
  claim if succeeds {
    every prefix in result.added {
      every other in agreed { are_unlike(prefix, other) }
    }
  }

  claim if succeeds {
    every prefix in result.added { is_rightly_labeled(prefix, identifiers, agreed, catalogue) }
  }

  // A catalogued label never means anything else, unless the caller agreed on that meaning.
  claim if succeeds {
    every entry in catalogue {
      if result.legend.namespace(entry.label) is some(meaning) and meaning != entry.namespace {
        any prefix in agreed { prefix.label == entry.label and prefix.namespace == meaning }
      }
    }
  }

  // So the next report in a series can be given both as its catalogue.
  claim if succeeds { legend.are_declarable(catalogue + result.added) }

  var all = Legend.of(agreed)
  added =
    new_prefixes(identifiers, limit, all, Catalogue.of(catalogue), options, proof_only(agreed))
  legend.declare_all(edit all, added, proof_only(agreed)) catch _ { never }

  // Without this step, the claim on catalogued labels takes a long search to prove.
  prove every entry in catalogue {
    every prefix in added {
      prefix.label != entry.label or prefix.namespace == entry.namespace
    }
  }

  forms = identifiers.map(identifier => all.shorten(identifier))
  prove every i, form in forms { form.size == shortest_size(identifiers[i], agreed + added) } by {
    legend.shortest_by_declarations(all, agreed + added, identifiers[i], form.size)
  }

  Compaction { legend: all, added, forms }
}

// A prefix that could be added, and what the selection needs to know about it.
data Offer { prefix: Prefix, range: PricedRange }

fn new_prefixes(
  identifiers: [Text],
  limit: Size,
  agreed_legend: Legend,
  catalogue: Catalogue,
  options: Options,
  agreed: ProofOnly<List<Prefix>>,
) -> List<Prefix> {
  proved require agreed_legend.declares_exactly(agreed)
  claim all_shorten(identifiers, agreed, result, options)
  claim total_length(identifiers, agreed + result, options)
    <= total_length(identifiers, agreed, options)
  claim if limit > 0 {
    beats_any_one(identifiers, agreed, catalogue.entries, result, options)
  }

  claim result.size <= limit
  claim are_distinct(result)
  claim every prefix in result {
    ends_at_boundary(prefix.namespace, options.boundaries)
      and not has_namespace(agreed, prefix.namespace)
      and not splits_a_namespace(prefix.namespace, catalogue.entries, options)
      and is_rightly_labeled(prefix, identifiers, agreed, catalogue.entries)
  }

  var sorted = identifiers.map(identifier => identifier[..])
  sorted.sort()

  saved = savings_of(sorted, agreed_legend, agreed)
  spec setting = Setting { sorted, agreed, catalogue: catalogue.entries, options }
  offers = offers_for(sorted, saved, agreed_legend, catalogue, options, proof_only(setting))
  added = best_of(offers, sorted, saved, limit, options, proof_only(setting))
  proof totals_ignore_identifier_order(identifiers, sorted, agreed, options, added)
  prove every prefix in added {
    is_rightly_labeled(prefix, identifiers, agreed, catalogue.entries)
  } by {
    labels_ignore_identifier_order(setting, identifiers, prefix.namespace)
  }

  proof if limit > 0 {
    no_one_candidate_is_better(setting, identifiers, offers, saved, limit, added)
  }

  added
}

// Returns what each identifier saves. That's negative for one that needs brackets.
fn savings_of(sorted: [Str], writer: Legend, declared: ProofOnly<List<Prefix>>) -> List<Length> {
  proved require writer.declares_exactly(declared)
  claim are_savings(result, sorted, declared)

  sorted.map(identifier => identifier.size - writer.shorten(identifier).size)
}

// An offer has a gap if it can't write every identifier in its range. Only "http" and "https" can
// have one, and this bound is what limits the depth of best_of.
type GapCount = Int where 0 <= it <= 2

// Returns the prefixes of the offers that make the total shortest, in order of their namespaces.
//
// The selection can't price an offer that has a gap, so such an offer is tried both ways. That
// makes at most four searches.
fn best_of(
  offers: [Offer],
  sorted: [Str],
  saved: [Length],
  limit: Size,
  options: Options,
  setting: ProofOnly<Setting>,
  most_gaps: GapCount = 2,
) -> List<Prefix> {
  proved require tree.is_ascending(sorted)
    and setting.sorted == sorted
    and setting.options == options
  proved require setting.can_choose_from(offers, saved) and web_schemes_among(offers) <= most_gaps
  claim result.size <= limit and are_distinct(result) and are_among(result, offers)
  claim all_shorten(setting.sorted, setting.agreed, result, setting.options)
  claim setting.is_unbeaten(result, offers, limit)
  claim setting.total_with(result) <= setting.total_with([])
  decreases most_gaps

  at = offers.find_where(offer => offer.has_gap(sorted))
    else return best_without_gaps(offers, saved, limit, setting)
  prefix = offers[at].prefix
  others = offers[..at] + offers[at + 1..]
  proof others_remain(setting, offers, saved, at, others)
  if_skipped = best_of(others, sorted, saved, limit, options, setting, most_gaps - 1)
  if limit == 0 { return if_skipped }

  spec after = setting.with_agreed(prefix)
  saved_after = saved_with([prefix], sorted, saved, proof_only(setting.agreed))
  rest = best_of(others, sorted, saved_after, limit - 1, options, proof_only(after), most_gaps - 1)
  var if_picked: List<Prefix> = [prefix]
  if_picked.extend(rest)
  if_picked.sort_by(each => each.namespace[..])
  proof picked_is_valid(offers, prefix, others, rest, if_picked)
  proof one_way_is_best(setting, offers, prefix, others, limit, Ways {
    if_skipped,
    rest,
    if_picked,
  })

  // A tie goes to skipping, so that the prefix pays for itself.
  pays = net_saving(if_picked, sorted, saved, options, setting)
    > net_saving(if_skipped, sorted, saved, options, setting)
  if pays { if_picked } else { if_skipped }
}

// Whether some identifier in its range can't use it, since the form would look like a web address.
fn Offer.has_gap(self, sorted: [Str]) -> Bool {
  proved require tree.is_ascending(sorted)
  claim if result { is_web_scheme(@prefix.label) } else { is_gapless(@prefix, sorted) }

  is_web_scheme(@prefix.label) and tree.branch_for("{@prefix.namespace}//", sorted) is not none
}

// Returns what each identifier saves once these prefixes are declared too.
fn saved_with(
  added: [Prefix],
  sorted: [Str],
  saved: [Length],
  agreed: ProofOnly<List<Prefix>>,
) -> List<Length> {
  proved require are_savings(saved, sorted, agreed) and legend.are_declarable(added)
  claim are_savings(result, sorted, agreed + added)

  writer = Legend.of(added) catch _ { never }
  alone = savings_of(sorted, writer, proof_only(added))
  List.filled_by(sorted.size, i => max(saved[i], alone[i]))
}

// Returns what all the identifiers would then save, less the new declarations.
fn net_saving(
  added: [Prefix],
  sorted: [Str],
  saved: [Length],
  options: Options,
  setting: ProofOnly<Setting>,
) -> i128 {
  proved require setting.sorted == sorted and setting.options == options
  proved require are_savings(saved, sorted, setting.agreed) and legend.are_declarable(added)
  claim result == setting.total_as_given() - setting.total_with(added)

  savings = saved_with(added, sorted, saved, proof_only(setting.agreed))
  cost = added.sum(
    prefix => i128(prefix.label.size) + prefix.namespace.size + options.declaration_overhead
  )
  savings.sum(saving => i128(saving)) - cost
}

// This is best_of for offers that the selection can price.
fn best_without_gaps(
  offers: [Offer],
  saved: [Length],
  limit: Size,
  setting: ProofOnly<Setting>,
) -> List<Prefix> {
  proved require setting.can_choose_from(offers, saved) and setting.are_gapless(offers)
  claim result.size <= limit and are_distinct(result) and are_among(result, offers)
  claim all_shorten(setting.sorted, setting.agreed, result, setting.options)
  claim setting.is_unbeaten(result, offers, limit)
  claim setting.total_with(result) <= setting.total_with([])

  ranges = offers.map(offer => offer.range)
  picks = selection.select(ranges, saved, limit)
  proof selection.paying_picks_differ(ranges, saved, picks)
  picked = picks.map(pick => copy offers[pick].prefix)
  added = picked.sorted_by(prefix => prefix.namespace[..])
  proof picks_carry_over(setting, offers, saved, picks, limit, added)
  proof rivals_have_positions(setting, offers, limit, added)
  added
}

// Labels each candidate that might pay for itself, and returns them in the tree's order. They're
// all labeled before any is picked, so that the selection works with their true lengths.
fn offers_for(
  sorted: [Str],
  saved: [Length],
  agreed_legend: Legend,
  catalogue: Catalogue,
  options: Options,
  setting: ProofOnly<Setting>,
) -> List<Offer> {
  proved require tree.is_ascending(sorted) and saved.size == sorted.size
  proved require setting.is_of(sorted, agreed_legend, catalogue, options)
  claim every offer in result { offer.is_fair(setting) }
  claim are_in_order(result)
  claim are_distinct(prefixes_of(result))
  claim setting.leaves_none_out(result, saved)

  branches = candidate_branches(sorted, agreed_legend, catalogue, options, setting)
  schemes = schemes_of(sorted)
  known = known_labels(catalogue, schemes, agreed_legend, setting)
  namer = Namer.new(options.boundaries, reserved_labels(schemes, agreed_legend, catalogue, setting))
  labels = labels_for(branches, known, saved, namer, options)

  proof labels_differ(setting, branches, labels, known, saved)
  offers = paying_offers(branches, labels, saved, options)
  proof none_is_left_out(setting, branches, labels, saved, offers)
  offers
}

// Returns the longest shared beginnings and the catalogued namespaces, in the tree's order. It
// leaves out those that are agreed, or would split a namespace that has to be kept whole.
fn candidate_branches(
  sorted: [Str],
  agreed_legend: Legend,
  catalogue: Catalogue,
  options: Options,
  setting: ProofOnly<Setting>,
) -> List<Branch> {
  proved require tree.is_ascending(sorted)
    and setting.is_of(sorted, agreed_legend, catalogue, options)
  claim every branch in result {
    setting.allows(branch.namespace) and branch.is_range_in(sorted)
  }

  claim tree.are_in_tree_order(result) and result.all_distinct(branch => branch.namespace)
  claim setting.has_every_candidate(result)

  var branches = tree.branches(sorted, options.boundaries)
  branches.retain(branch => not catalogue.has_namespace(branch.namespace))
  if options.keep_namespaces_whole {
    branches.retain(branch => not catalogue.encloses(branch.namespace, options.boundaries))
  }

  prove branches.all_distinct(branch => branch.namespace)
  prove every branch in branches {
    not has_namespace(setting.catalogue, branch.namespace)
      and not splits_a_namespace(branch.namespace, setting.catalogue, options)
  }

  prove every namespace: Text {
    if setting.could_use(namespace) and not has_namespace(setting.catalogue, namespace) {
      any branch in branches { branch.namespace == namespace }
    }
  }

  branches.append(catalogue.branches(sorted, options.boundaries))
  prove branches.all_distinct(branch => branch.namespace)
  prove setting.has_every_candidate(branches)
  prove every namespace: Text {
    agreed_legend.has_namespace(namespace) == has_namespace(setting.agreed, namespace)
  } by {
    legend.namespace_is_declared(agreed_legend, setting.agreed, namespace)
  }

  branches.retain(branch => not agreed_legend.has_namespace(branch.namespace))
  prove every branch in branches { setting.allows(branch.namespace) }
  tree.in_tree_order(branches, proof_only(sorted))
}

// Returns each branch's known label. If it has none, one is made up, unless it couldn't pay even
// with its plain name.
fn labels_for(
  branches: [Branch],
  known: Map<Text, Text>,
  saved: [Length],
  take namer: Namer,
  options: Options,
) -> List<Text?> {
  proved require every branch in branches { branch.start <= branch.end <= saved.size }
  claim result.size == branches.size and are_made_up_once(result, branches, known)
  claim every at, branch in branches {
    result[at] is not none
      or gain_for(branch, (old namer).name(branch.namespace).size, saved, options) <= 0
  }

  claim every at, branch in branches { is_label_for(branch, result[at], known, old namer) }

  // Of those that have the same name, the one that would gain the most with it gets it.
  var ranking = List<(i128, Size)>()
  for at, branch in branches {
    invariant every entry in ranking { entry.1 < at and not known.has(branches[entry.1].namespace) }
    invariant every done in 0..at {
      known.has(branches[done].namespace)
        or gain_for(branches[done], namer.name(branches[done].namespace).size, saved, options) <= 0
        or any entry in ranking { entry.1 == done }
    }

    if known.has(branch.namespace) { continue }
    name = namer.name(branch.namespace)
    potential = priced(branch, name.size, options).gain_alone(saved)
    if potential > 0 { ranking.push((-potential, at)) }
  }

  ranking.sort()

  var labels: List<Text?> = branches.map(branch => copy known.get(branch.namespace))
  for (_, at) in ranking {
    invariant every i, branch in branches {
      is_label_for(branch, labels[i], known, old namer)
        and if labels[i] is some(label) { known.has(branch.namespace) or namer.has_taken(label) }
    }

    invariant every label: Text {
      if (old namer).has_taken(label) { namer.has_taken(label) }
    }

    labels[at] = namer.label(branches[at].namespace)
  }

  labels
}

// Returns an offer for each branch that would pay for itself with its label.
fn paying_offers(
  branches: [Branch],
  labels: [Text?],
  saved: [Length],
  options: Options,
) -> List<Offer> {
  proved require every branch in branches { branch.start <= branch.end <= saved.size }
  proved require tree.are_in_tree_order(branches)
    and labels.size == branches.size
    and are_all_different(labels)
  claim every offer in result { offer.is_from(branches, labels, options) }
  claim are_offered(result, branches, labels, branches.size, saved, options)
  claim are_in_order(result) and prefixes_of(result).all_distinct(prefix => prefix.label)

  var offers = List<Offer>()
  for at, branch in branches {
    invariant every offer in offers {
      every later in at..branches.size {
        tree.precedes(offer.branch(), branches[later]) and labels[later] != offer.prefix.label
      }
    }

    label = labels[at] else continue
    range = priced(branch, label.size, options)
    if range.gain_alone(saved) > 0 {
      offers.push(Offer { prefix: Prefix { label, namespace: branch.namespace }, range })
    }
  }

  offers
}

fn priced(branch: Branch, label_size: Size, options: Options) -> PricedRange {
  PricedRange {
    start: branch.start,
    end: branch.end,
    saving: branch.namespace.size - label_size - ":".size,
    cost: label_size + branch.namespace.size + options.declaration_overhead,
  }
}

// These are in lower case. No new label may be one, since a person would take a short form such as
// "doi:182" for an identifier such as "doi:10.1000/182".
fn schemes_of(identifiers: [Str]) -> Set<Text> {
  claim are_schemes(result, identifiers)

  var schemes = Set<Text>()
  for identifier in identifiers {
    if identifier.cut(':') is (scheme, some(_)) { schemes.add(scheme.lower_ascii()) }
  }

  schemes
}

// Returns the first free label of each catalogued namespace that has one.
fn known_labels(
  catalogue: Catalogue,
  schemes: Set<Text>,
  agreed_legend: Legend,
  setting: ProofOnly<Setting>,
) -> Map<Text, Text> {
  proved require setting.has_labels(schemes, agreed_legend, catalogue)
  claim every namespace: Text { result.get(namespace) == setting.known_label(namespace) }

  var known = Map<Text, Text>()
  for at, entry in catalogue.entries {
    invariant every namespace: Text {
      known.get(namespace)
        == known_label(namespace, setting.sorted, setting.agreed, catalogue.entries[..at])
    }

    is_taken =
      agreed_legend.namespace(entry.label) is not none or schemes.has(entry.label.lower_ascii())
    prove is_taken != is_free(entry.label, setting.sorted, setting.agreed)
    if not is_taken and not known.has(entry.namespace) { known[entry.namespace] = entry.label }
  }

  known
}

// Returns the labels that mustn't be made up. A made-up label is in lower case.
fn reserved_labels(
  take schemes: Set<Text>,
  agreed_legend: Legend,
  catalogue: Catalogue,
  setting: ProofOnly<Setting>,
) -> Set<Text> {
  proved require setting.has_labels(schemes, agreed_legend, catalogue)
  claim every label: Text {
    if is_plain_label(label) and not result.has(label) { setting.may_make_up(label) }
  }

  var reserved = schemes
  reserved.extend(agreed_legend.prefixes().map(prefix => prefix.label.lower_ascii()))
  reserved.extend(catalogue.entries.map(entry => entry.label.lower_ascii()))

  // Without these steps, the claim takes a long search to prove.
  prove every prefix in setting.agreed { reserved.has(prefix.label.lower_ascii()) }
  prove every label: Text {
    if is_plain_label(label) { label.lower_ascii() == label }
  }

  reserved
}
