// Shortens long identifiers, such as web addresses and resource paths, with a few named prefixes.
//
// `compact` chooses the prefixes and rewrites the identifiers. The Legend that it returns expands
// them again, and shortens any that come later. Lengths are in UTF-8 bytes.

pub module

import ./core/legend { plain_form, shortest_size }
import ./core/naming { Namer }
import ./core/selection { Candidate, Length }
import ./core/tree { Branch, ends_at_boundary }

pub type Prefix = legend.Prefix
pub type Legend = legend.Legend
pub type PrefixError = legend.PrefixError
pub type ExpandError = legend.ExpandError

pub data Options {
  // A new prefix has to end with one of these characters.
  boundaries: AsciiSet = ascii_set("/#:"),
  // What a declaration takes besides its label and namespace. The default suits a Prefix that's
  // printed on a line of its own, as "label = namespace".
  declaration_overhead: Size = 4,
}

pub data Compaction {
  // All the declarations: the agreed prefixes in their order, and then the new ones.
  legend: Legend,
  // The new prefixes alone, in order of their namespaces.
  added: List<Prefix>,
  // The form of each identifier, in the order they were given.
  forms: List<Text>,
}

// Adds at most `limit` prefixes to the agreed ones, and writes each identifier in its shortest
// form. An identifier counts as often as it appears. Only the agreed prefixes can make this fail.
pub fn compact(
  identifiers: [Text],
  limit: Size,
  agreed: [Prefix] = [],
  options: Options = Options {},
) -> Compaction fails PrefixError {
  claim succeeds == legend.are_declarable(agreed)
  claim if succeeds {
    result.forms.size == identifiers.size
      and every i, form in result.forms { result.legend.reads_as(form, identifiers[i]) }
  }

  claim if succeeds { result.legend.declares_exactly(agreed + result.added) }

  // Each form is as short as the declarations allow, and uses a prefix only if that's shorter.
  claim if succeeds {
    every i, form in result.forms {
      form.size == shortest_size(identifiers[i], agreed + result.added)
        and (form.bytes == plain_form(identifiers[i])
          or form.size < plain_form(identifiers[i]).size)
    }
  }

  claim if succeeds { result.added.size <= limit }
  claim if succeeds {
    every prefix in result.added { ends_at_boundary(prefix.namespace, options.boundaries) }
  }

  var all = Legend.of(agreed)
  added = new_prefixes(identifiers, limit, all, options)
  for at, prefix in added {
    invariant all.declares_exactly(agreed + added[..at])

    all.declare(prefix) catch _ { panic("a new label is always valid and unused") }
  }

  forms = identifiers.map(identifier => all.shorten(identifier))
  prove every i, form in forms { form.size == shortest_size(identifiers[i], agreed + added) } by {
    legend.shortest_by_declarations(all, agreed + added, identifiers[i], form.size)
  }

  Compaction { legend: all, added, forms }
}

// A prefix that could be added, and what the selection needs to know about it.
data Offer { prefix: Prefix, candidate: Candidate }

fn new_prefixes(
  identifiers: [Text],
  limit: Size,
  agreed: Legend,
  options: Options,
) -> List<Prefix> {
  claim result.size <= limit
  claim every prefix in result { ends_at_boundary(prefix.namespace, options.boundaries) }

  var sorted = identifiers.map(identifier => identifier[..])
  sorted.sort()

  // This is negative for an identifier that would need brackets.
  saved: List<Length> = sorted.map(identifier => identifier.size - agreed.shorten(identifier).size)
  offers = offers_for(sorted, saved, agreed, options)
  picks = selection.select(offers.map(offer => offer.candidate), saved, limit)
  picks.map(pick => copy offers[pick].prefix).sorted_by(prefix => prefix.namespace[..])
}

// Names each shared beginning that might pay for itself, and returns them in the tree's order.
// They're all named before any is picked, so that the selection works with their true lengths.
fn offers_for(sorted: [Str], saved: [Length], agreed: Legend, options: Options) -> List<Offer> {
  proved require tree.is_ascending(sorted) and saved.size == sorted.size
  claim every offer in result { offer.is_fair(sorted, agreed, options) }
  claim are_in_order(result)

  var branches = tree.branches(sorted, options.boundaries)
  branches.retain(branch => not agreed.has_namespace(branch.namespace))

  prove tree.are_in_tree_order(branches)

  // Those that could gain the most, given a one-letter label, get the plainest names.
  potential = branches.map(branch => priced(branch, 1, options).gain_alone(saved))
  var ranking = List.filled_by(branches.size, at => at).filter(at => potential[at] > 0)
  ranking.sort_by(at => -potential[at])

  var namer = Namer.new(options.boundaries, reserved_labels(sorted, agreed))
  var labels = List<Text?>.filled(branches.size, none)
  for at in ranking { labels[at] = namer.label(branches[at].namespace) }

  var offers = List<Offer>()
  for at, branch in branches {
    invariant every offer in offers { offer.is_fair(sorted, agreed, options) }
    invariant are_in_order(offers)
    invariant every offer in offers {
      every later in at..branches.size { tree.precedes(offer.branch(), branches[later]) }
    }

    label = labels[at] else continue
    candidate = priced(branch, label.size, options)
    if candidate.gain_alone(saved) > 0 {
      offers.push(Offer { prefix: Prefix { label, namespace: branch.namespace }, candidate })
    }
  }

  offers
}

fn priced(branch: Branch, label_size: Size, options: Options) -> Candidate {
  Candidate {
    start: branch.start,
    end: branch.end,
    saving: branch.namespace.size - label_size - ":".size,
    cost: label_size + branch.namespace.size + options.declaration_overhead,
  }
}

// Besides the agreed labels, this has the identifiers' schemes, since a person would take a short
// form such as "doi:182" for an identifier such as "doi:10.1000/182".
fn reserved_labels(identifiers: [Str], agreed: Legend) -> Set<Text> {
  var reserved = Set.of(agreed.prefixes().map(prefix => prefix.label))
  for identifier in identifiers {
    if identifier.cut(':') is (scheme, some(_)) { reserved.add(scheme.lower_ascii()) }
  }

  reserved
}

spec fn Offer.branch(self) -> Branch {
  Branch { namespace: @prefix.namespace, start: @candidate.start, end: @candidate.end }
}

// The prefix may be added, and the candidate says truly what it applies to, saves and costs.
spec fn Offer.is_fair(self, sorted: [Str], agreed: Legend, options: Options) -> Bool {
  Prefix { label, namespace } = @prefix
  ends_at_boundary(namespace, options.boundaries)
    and not agreed.has_namespace(namespace)
    and @branch().is_range_in(sorted)
    and @candidate.saving == namespace.size - label.size - 1
    and @candidate.cost == label.size + namespace.size + options.declaration_overhead
}

spec fn are_in_order(offers: [Offer]) -> Bool {
  every j in 0..offers.size {
    every i in 0..j { tree.precedes(offers[i].branch(), offers[j].branch()) }
  }
}
