// Shortens long identifiers, such as web addresses and resource paths, with a few named prefixes.
//
// `compact` chooses the prefixes and rewrites the identifiers. The Legend that it returns expands
// them again, and shortens any that come later. Lengths are in UTF-8 bytes.

pub module

must not panic
must terminate

part proofs/candidates, proofs/gaps, proofs/offers

import ./core/catalogue { Catalogue }
import ./core/legend { can_write, has_namespace, plain_form, shortest_size }
import ./core/naming { max_label_size }
import ./core/options
import ./core/selection { Choice, PricedRange }
import ./core/tree { Branch, ends_at_boundary }
import ./core/web_schemes { is_web_scheme }
import ./steps/candidates { candidate_branches, has_every_candidate }
import ./steps/labels { all_fit, are_all_different, labels_for }
import ./steps/setting { Setting }
import ./terms {
  all_shorten, are_distinct, are_unlike, beats_any_one, is_candidate, is_free, is_labeled_candidate,
  is_rightly_labeled, known_label, splits_a_namespace, total_length,
}

pub type Options = options.Options
pub type Prefix = legend.Prefix
pub type Legend = legend.Legend
pub type PrefixError = legend.PrefixError
pub type ExpandError = legend.ExpandError

// A ready-made catalogue for linked data, to pass to `compact` or to extend.
pub const well_known: List<Prefix> = [
  Prefix { label: "rdf", namespace: "http://www.w3.org/1999/02/22-rdf-syntax-ns#" },
  Prefix { label: "rdfs", namespace: "http://www.w3.org/2000/01/rdf-schema#" },
  Prefix { label: "xsd", namespace: "http://www.w3.org/2001/XMLSchema#" },
  Prefix { label: "owl", namespace: "http://www.w3.org/2002/07/owl#" },
  Prefix { label: "skos", namespace: "http://www.w3.org/2004/02/skos/core#" },
  Prefix { label: "dcterms", namespace: "http://purl.org/dc/terms/" },
  Prefix { label: "foaf", namespace: "http://xmlns.com/foaf/0.1/" },
  Prefix { label: "schema", namespace: "https://schema.org/" },
  Prefix { label: "doi", namespace: "https://doi.org/" },
]

pub data Compaction {
  // All the declarations: the agreed prefixes in their order, and then the new ones.
  legend: Legend,
  // The new prefixes alone, in order of their namespaces.
  added: List<Prefix>,
  // The form of each identifier, in the order they were given.
  forms: List<Text>,
}

// Adds at most `limit` prefixes to the agreed ones, and writes each identifier in its shortest
// form. An identifier counts as often as it appears. The catalogue has labels that readers know
// already. Only it and the agreed prefixes can make this fail.
pub fn compact(
  identifiers: [Text],
  limit: Size,
  agreed: [Prefix] = [],
  options: Options = Options {},
  catalogue: [Prefix] = [],
) -> Compaction fails PrefixError {
  claim succeeds == (legend.are_declarable(agreed) and legend.are_declarable(catalogue))
  claim if succeeds {
    result.forms.size == identifiers.size
      and every i, form in result.forms { result.legend.reads_as(form, identifiers[i]) }
  }

  claim if succeeds { result.legend.declares_exactly(agreed + result.added) }

  // Each form is as short as the declarations allow, and uses a prefix only if that's shorter.
  claim if succeeds {
    every i, form in result.forms {
      form.size == shortest_size(identifiers[i], agreed + result.added)
        and (form.bytes == plain_form(identifiers[i])
          or form.size < plain_form(identifiers[i]).size)
    }
  }

  claim if succeeds { result.added.size <= limit }
  claim if succeeds {
    every prefix in result.added { ends_at_boundary(prefix.namespace, options.boundaries) }
  }

  claim if succeeds {
    every prefix in result.added { not splits_a_namespace(prefix.namespace, catalogue, options) }
  }

  // Without any one of the new prefixes the total would be longer, and with none it's no shorter.
  claim if succeeds { all_shorten(identifiers, agreed, result.added, options) }
  claim if succeeds {
    total_length(identifiers, agreed + result.added, options)
      <= total_length(identifiers, agreed, options)
  }

  // It can't just add nothing. The claims on best_of compare it with sets of several prefixes.
  claim if succeeds and limit > 0 {
    beats_any_one(identifiers, agreed, catalogue, result.added, options)
  }

  // A new prefix shares neither its label nor its namespace with any other.
  claim if succeeds { are_distinct(result.added) }
  claim if succeeds {
    every prefix in result.added {
      every other in agreed { are_unlike(prefix, other) }
    }
  }

  claim if succeeds {
    every prefix in result.added { is_rightly_labeled(prefix, identifiers, agreed, catalogue) }
  }

  // A catalogued label never means anything else, unless the caller agreed on that meaning.
  claim if succeeds {
    every entry in catalogue {
      if result.legend.namespace(entry.label) is some(meaning) and meaning != entry.namespace {
        any prefix in agreed { prefix.label == entry.label and prefix.namespace == meaning }
      }
    }
  }

  // So the next report in a series can be given both as its catalogue.
  claim if succeeds { legend.are_declarable(catalogue + result.added) }

  var all = Legend.of(agreed)
  added =
    new_prefixes(identifiers, limit, all, Catalogue.of(catalogue), options, proof_only(agreed))
  legend.declare_all(edit all, added, proof_only(agreed)) catch _ { never }

  // Without this step, the claim on catalogued labels takes a long search to prove.
  prove every entry in catalogue {
    every prefix in added {
      prefix.label != entry.label or prefix.namespace == entry.namespace
    }
  }

  forms = identifiers.map(identifier => all.shorten(identifier))
  prove every i, form in forms { form.size == shortest_size(identifiers[i], agreed + added) } by {
    legend.shortest_by_declarations(all, agreed + added, identifiers[i], form.size)
  }

  Compaction { legend: all, added, forms }
}

// A prefix that could be added, and what the selection needs to know about it.
data Offer { prefix: Prefix, range: PricedRange }

fn new_prefixes(
  identifiers: [Text],
  limit: Size,
  agreed_legend: Legend,
  catalogue: Catalogue,
  options: Options,
  agreed: ProofOnly<List<Prefix>>,
) -> List<Prefix> {
  proved require agreed_legend.declares_exactly(agreed)
  claim all_shorten(identifiers, agreed, result, options)
  claim total_length(identifiers, agreed + result, options)
    <= total_length(identifiers, agreed, options)
  claim if limit > 0 {
    beats_any_one(identifiers, agreed, catalogue.entries, result, options)
  }

  claim result.size <= limit
  claim are_distinct(result)
  claim every prefix in result {
    ends_at_boundary(prefix.namespace, options.boundaries)
      and not has_namespace(agreed, prefix.namespace)
      and not splits_a_namespace(prefix.namespace, catalogue.entries, options)
      and is_rightly_labeled(prefix, identifiers, agreed, catalogue.entries)
  }

  var sorted = identifiers.map(identifier => identifier[..])
  sorted.sort()

  setting = Setting.new(sorted, agreed, agreed_legend, catalogue, options)
  offers = offers_for(setting, agreed_legend)
  added = best_of(setting, offers, limit)
  proof totals_ignore_identifier_order(identifiers, sorted, agreed, options, added)
  prove every prefix in added {
    is_rightly_labeled(prefix, identifiers, agreed, catalogue.entries)
  } by {
    labels_ignore_identifier_order(setting, identifiers, prefix.namespace)
  }

  proof if limit > 0 {
    no_one_candidate_is_better(setting, identifiers, offers, limit, added)
  }

  added
}

// An offer has a gap if it can't write every identifier in its range. Only "http" and "https" can
// have one, and this bound is what limits the depth of best_of.
type GapCount = Int where 0 <= it <= 2

// Returns the prefixes of the offers that make the total shortest, in order of their namespaces.
//
// The selection can't price an offer that has a gap, so such an offer is tried both ways. That
// makes at most four searches.
fn best_of(
  setting: Setting,
  offers: [Offer],
  limit: Size,
  most_gaps: GapCount = 2,
) -> List<Prefix> {
  proved require can_choose_from(setting, offers) and web_schemes_among(offers) <= most_gaps
  claim result.size <= limit and are_distinct(result) and are_among(result, offers)
  claim all_shorten(setting.sorted, setting.agreed, result, setting.options)
  claim is_unbeaten(setting, result, offers, limit)
  claim setting.total_with(result) <= setting.total_with([])
  decreases most_gaps

  at = offers.find_where(offer => offer.has_gap(setting))
    else return best_without_gaps(setting, offers, limit)
  prefix = offers[at].prefix
  others = offers[..at] + offers[at + 1..]
  proof others_remain(setting, offers, at, others)
  if_skipped = best_of(setting, others, limit, most_gaps - 1)
  if limit == 0 { return if_skipped }

  after = setting.with_agreed([prefix])
  rest = best_of(after, others, limit - 1, most_gaps - 1)
  var if_picked: List<Prefix> = [prefix]
  if_picked.extend(rest)
  if_picked.sort_by(each => each.namespace[..])
  proof picked_is_valid(offers, prefix, others, rest, if_picked)
  spec ways = Ways { prefix, others, if_skipped, rest, if_picked }
  proof one_way_is_best(setting, after, offers, limit, ways)

  // A tie goes to skipping, so that the prefix pays for itself.
  pays = setting.net_saving(if_picked) > setting.net_saving(if_skipped)
  if pays { if_picked } else { if_skipped }
}

// Whether some identifier in its range can't use it, since the form would look like a web address.
fn Offer.has_gap(self, setting: Setting) -> Bool {
  claim if result { is_web_scheme(@prefix.label) } else { is_gapless(@prefix, setting.sorted) }

  is_web_scheme(@prefix.label)
    and tree.branch_for("{@prefix.namespace}//", setting.sorted) is not none
}

// This is best_of for offers that the selection can price.
fn best_without_gaps(setting: Setting, offers: [Offer], limit: Size) -> List<Prefix> {
  proved require can_choose_from(setting, offers) and are_gapless(setting, offers)
  claim result.size <= limit and are_distinct(result) and are_among(result, offers)
  claim all_shorten(setting.sorted, setting.agreed, result, setting.options)
  claim is_unbeaten(setting, result, offers, limit)
  claim setting.total_with(result) <= setting.total_with([])

  ranges = offers.map(offer => offer.range)
  picks = selection.select(ranges, setting.saved, limit)
  proof selection.paying_picks_differ(ranges, setting.saved, picks)
  picked = picks.map(pick => copy offers[pick].prefix)
  added = picked.sorted_by(prefix => prefix.namespace[..])
  proof picks_carry_over(setting, offers, picks, limit, added)
  proof rivals_have_positions(setting, offers, limit, added)
  added
}

// Returns an offer for each candidate that might pay for itself, in the tree's order.
fn offers_for(setting: Setting, agreed_legend: Legend) -> List<Offer> {
  proved require agreed_legend.declares_exactly(setting.agreed)
  claim every offer in result { offer.is_fair(setting) }
  claim are_in_order(result)
  claim are_distinct(prefixes_of(result))
  claim leaves_none_out(setting, result)

  branches = candidate_branches(setting, agreed_legend)
  labels = labels_for(setting, agreed_legend, branches)
  offers = paying_offers(setting, branches, labels)
  proof none_is_left_out(setting, branches, labels, offers)
  offers
}

// Returns an offer for each branch that would pay for itself with its label.
fn paying_offers(setting: Setting, branches: [Branch], labels: [Text?]) -> List<Offer> {
  proved require every branch in branches { branch.start <= branch.end <= setting.saved.size }
  proved require tree.are_in_tree_order(branches)
    and labels.size == branches.size
    and are_all_different(labels)
  claim every offer in result { offer.is_from(branches, labels, setting.options) }
  claim are_offered(setting, branches, labels, result)
  claim are_in_order(result) and prefixes_of(result).all_distinct(prefix => prefix.label)

  var offers = List<Offer>()
  for at, branch in branches {
    invariant every offer in offers {
      every later in at..branches.size {
        tree.precedes(offer.branch(), branches[later]) and labels[later] != offer.prefix.label
      }
    }

    label = labels[at] else continue
    range = setting.price(branch, label.size)
    if range.gain_alone(setting.saved) > 0 {
      offers.push(Offer { prefix: Prefix { label, namespace: branch.namespace }, range })
    }
  }

  offers
}
