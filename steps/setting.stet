// What the new prefixes are chosen for. Each step is given this, and measures savings by it.

import ../core/catalogue { Catalogue }
import ../core/legend { Legend, Prefix, are_declarable, has_namespace, shortest_size }
import ../core/naming { max_label_size }
import ../core/options { Options }
import ../core/selection { Length, PricedRange }
import ../core/tree { Branch, ends_at_boundary }
import ../terms { is_candidate, is_rightly_labeled, known_label, splits_a_namespace, total_length }

pub type Setting {
  // The identifiers, in order, so that those with the same beginning are in one range.
  pub readonly sorted: [Str],
  // The search takes more prefixes as agreed while it tries them. Only proofs need that list, so a
  // step that looks up the caller's is given their legend.
  pub readonly agreed: ProofOnly<List<Prefix>>,
  // What each identifier saves with the agreed prefixes. It's negative for one that needs brackets.
  pub readonly saved: List<Length>,
  pub readonly catalogue: read Catalogue,
  pub readonly options: Options,
}
  claim tree.is_ascending(@sorted) and are_savings(@saved, @sorted, @agreed)

pub fn Setting.new(
  sorted: [Str],
  agreed: ProofOnly<List<Prefix>>,
  agreed_legend: Legend,
  catalogue: Catalogue,
  options: Options,
) -> Setting {
  proved require tree.is_ascending(sorted) and agreed_legend.declares_exactly(agreed)
  claim result.sorted == sorted and result.agreed == agreed and result.options == options
  claim result.catalogue.entries == catalogue.entries

  Setting { sorted, agreed, saved: savings_of(sorted, agreed_legend, agreed), catalogue, options }
}

// Returns the setting as it would be if these prefixes were agreed too.
pub fn Setting.with_agreed(self, more: [Prefix]) -> Setting {
  proved require are_declarable(more)
  claim result.extends(self, more)

  writer = Legend.of(more) catch _ { never }
  alone = savings_of(@sorted, writer, proof_only(more))
  Setting {
    sorted: @sorted,
    agreed: proof_only(@agreed + more),
    saved: List.filled_by(@sorted.size, i => max(@saved[i], alone[i])),
    catalogue: @catalogue,
    options: @options,
  }
}

// Returns what all the identifiers would save with these prefixes added, less their declarations.
pub fn Setting.net_saving(self, added: [Prefix]) -> i128 {
  proved require are_declarable(added)
  claim result == @total_as_given() - @total_with(added)

  cost = added.sum(
    prefix => i128(prefix.label.size) + prefix.namespace.size + @options.declaration_overhead
  )
  @with_agreed(added).saved.sum(saving => i128(saving)) - cost
}

// Returns what a prefix for this branch would save and cost, with a label of this size.
pub fn Setting.price(self, branch: Branch, label_size: Size) -> PricedRange {
  PricedRange {
    start: branch.start,
    end: branch.end,
    saving: branch.namespace.size - label_size - ":".size,
    cost: label_size + branch.namespace.size + @options.declaration_overhead,
  }
}

fn savings_of(sorted: [Str], writer: Legend, declared: ProofOnly<List<Prefix>>) -> List<Length> {
  proved require writer.declares_exactly(declared)
  claim are_savings(result, sorted, declared)

  sorted.map(identifier => identifier.size - writer.shorten(identifier).size)
}

// The claims on the steps are written in terms of these definitions, and of those in terms.stet.

spec fn are_savings(saved: [Length], sorted: [Str], declared: [Prefix]) -> Bool {
  saved.size == sorted.size and every i, identifier in sorted {
    saved[i] == identifier.size - shortest_size(identifier, declared)
  }
}

// It has the same identifiers and options as the other, and these prefixes are agreed too.
pub spec fn Setting.extends(self, other: Setting, more: [Prefix]) -> Bool {
  @sorted == other.sorted and @options == other.options and @agreed == other.agreed + more
}

pub spec fn Setting.total_with(self, added: [Prefix]) -> Int {
  total_length(@sorted, @agreed + added, @options)
}

// The bytes of the agreed declarations, and of the identifiers just as they were given.
pub spec fn Setting.total_as_given(self) -> Int {
  total_length([], @agreed, @options) + @sorted.sum(identifier => identifier.size)
}

// What a branch gains by itself, with a label of this size.
pub spec fn Setting.gain_for(self, branch: Branch, label_size: Int) -> Int {
  require branch.start <= branch.end <= @saved.size

  size = branch.namespace.size
  @saved[branch.start..branch.end].sum(already => max(size - label_size - 1 - already, 0))
    - (label_size + size + @options.declaration_overhead)
}

// The namespace may have a new prefix.
pub spec fn Setting.allows(self, namespace: Str) -> Bool {
  ends_at_boundary(namespace, @options.boundaries)
    and not has_namespace(@agreed, namespace)
    and not splits_a_namespace(namespace, @catalogue.entries, @options)
}

// The namespace is a candidate, and begins some identifier.
pub spec fn Setting.could_use(self, namespace: Str) -> Bool {
  is_candidate(namespace, @sorted, @agreed, @catalogue.entries, @options)
    and tree.begins_any(namespace, @sorted)
}

pub spec fn Setting.known_label(self, namespace: Str) -> Text? {
  known_label(namespace, @sorted, @agreed, @catalogue.entries)
}

// The longest label that a candidate might get.
pub spec fn Setting.label_size(self, namespace: Str) -> Int {
  @known_label(namespace)?.size else max_label_size
}

pub spec fn Setting.is_rightly_labeled(self, prefix: Prefix) -> Bool {
  is_rightly_labeled(prefix, @sorted, @agreed, @catalogue.entries)
}
