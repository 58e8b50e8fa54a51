// How identifiers are written with a set of prefixes, and how they're read back.
//
// A form is one of four things, which its own text tells apart whatever labels are declared:
//   <identifier>     if it begins with "<"
//   web address      if it begins with "http://" or "https://", as no short form is allowed to
//   label:remainder  if it otherwise has a colon
//   identifier       if it's none of those

import ./namespace_index { NamespaceIndex }
import ./web_schemes { is_web_address, is_web_scheme }

// A label, and the beginning of an identifier that it stands for.
pub data Prefix { label: Text, namespace: Text }

// A prefix is shown as its declaration.
pub Prefix is Shown {
  fn text(self) -> Text { "{@label} = {@namespace}" }
}

// Why a prefix can't be declared. Each case holds its label.
pub type PrefixError = invalid_label(Text) | conflicting_label(Text)

pub PrefixError is Shown {
  fn text(self) -> Text {
    match self {
      :invalid_label(label) => "the label \"{label}\" has a colon or begins with <"
      :conflicting_label(label) => "the label \"{label}\" is given two meanings"
    }
  }
}

// Why a form can't be expanded.
pub type ExpandError = unknown_label(Text) | unclosed_bracket

pub ExpandError is Shown {
  fn text(self) -> Text {
    match self {
      :unknown_label(label) => "the label \"{label}\" isn't declared"
      :unclosed_bracket => "a form that begins with < has to end with >"
    }
  }
}

// A set of prefixes in which each label has one meaning.
pub type Legend {
  // The namespace of each label, in the order they were declared.
  namespaces: Map<Text, Text>,
  // The labels to write for each namespace.
  labels: Map<Text, Labels>,
  // Where to cut an identifier, to look its beginnings up in labels.
  index: NamespaceIndex,
  // The order in which each size of namespace was first declared, which settles ties.
  ranks: Map<Size, Size>,
}
  claim every label, _ in @namespaces { not looks_like_markup(label) }
  claim every _, namespace in @namespaces { @index.has(namespace) and @ranks.has(namespace.size) }
  claim every label, namespace in @namespaces {
    @labels.get(namespace) is some(labels) and labels.do_as_well_as(label)
  }
  claim every namespace, labels in @labels {
    @namespaces.get(labels.best) == namespace
      and if labels.spare is some(spare) {
        @namespaces.get(spare) == namespace and not is_web_scheme(spare)
      }
  }

// Declares the prefixes in order. One that's repeated exactly is only declared once.
pub fn Legend.of(prefixes: [Prefix]) -> Legend fails PrefixError {
  claim succeeds == are_declarable(prefixes)
  claim if succeeds { result.declares_exactly(prefixes) }

  var legend = Legend {
    namespaces: Map(),
    labels: Map(),
    index: NamespaceIndex.new(),
    ranks: Map(),
  }

  declare_all(edit legend, prefixes, proof_only([]))
  legend
}

// Declares the prefixes in order, and leaves the legend quicker to search than one at a time can.
pub fn declare_all(edit legend: Legend, prefixes: [Prefix], earlier: ProofOnly<List<Prefix>>)
    fails PrefixError {
  proved require legend.declares_exactly(earlier)
  claim succeeds == are_declarable(earlier + prefixes)
  claim if succeeds { legend.declares_exactly(earlier + prefixes) }

  legend.index.add_all(prefixes.map(prefix => prefix.namespace[..]))
  for at, prefix in prefixes {
    invariant legend.declares_exactly(earlier + prefixes[..at])

    legend.check(prefix)
    legend.record(prefix)
  }
}

pub fn Legend.declare(edit self, prefix: Prefix) fails PrefixError {
  claim fails
    == (looks_like_markup(prefix.label)
      or ((old self).namespace(prefix.label) is some(meaning) and meaning != prefix.namespace))
  claim if succeeds {
    @namespace(prefix.label) == prefix.namespace
  } else {
    identical(self, old self)
  }

  claim every other: Text {
    other == prefix.label or @namespace(other) == (old self).namespace(other)
  }

  @check(prefix)
  @index.add(prefix.namespace)
  @record(prefix)
}

fn Legend.check(self, prefix: Prefix) fails PrefixError {
  claim succeeds == @can_declare(prefix)

  if looks_like_markup(prefix.label) { fail :invalid_label(prefix.label) }
  if @namespaces.get(prefix.label) is some(meaning) and meaning != prefix.namespace {
    fail :conflicting_label(prefix.label)
  }
}

// Declares a prefix that has been checked, and whose namespace is in the index already.
fn Legend.record(edit self, prefix: Prefix) {
  proved require @can_declare(prefix) and @index.has(prefix.namespace)
  claim @namespace(prefix.label) == prefix.namespace and identical(@index, old @index)
  claim every other: Text {
    other == prefix.label or @namespace(other) == (old self).namespace(other)
  }

  Prefix { label, namespace } = prefix
  @namespaces[label] = namespace
  _ = @ranks.get_or_insert(namespace.size, @ranks.size)
  if edit @labels.get(namespace) is some(labels) {
    labels.add(label)
  } else {
    @labels[namespace] = Labels { best: label, spare: none }
  }
}

// Returns what a label stands for, if it's declared.
pub fn Legend.namespace(self, label: Str) -> Str? { try @namespaces.get(label) }

// Returns the prefixes in the order they were declared.
pub fn Legend.prefixes(self) -> List<Prefix> {
  claim @declares_exactly(result) and result.all_distinct(prefix => prefix.label)

  @namespaces.map((label, namespace) => Prefix { label, namespace })
}

// Whether any label stands for exactly this namespace.
pub fn Legend.has_namespace(self, namespace: Str) -> Bool { @labels.has(namespace) }

// Returns each namespace once.
internal fn Legend.all_namespaces(self) -> List<Str> {
  claim result.all_distinct(namespace => namespace)
  claim every namespace: Text { result.has(namespace) == @has_namespace(namespace) }

  @labels.map((namespace, _) => namespace[..])
}

// Whether the text begins with a namespace that passes the test.
internal fn Legend.any_namespace_of(self, text: Str, passes: pure fn(Str) -> Bool) -> Bool {
  claim result == any namespace, _ in @labels { text.starts_with(namespace) and passes(namespace) }

  // Without this step, the claim takes a long search to prove.
  prove every namespace, _ in @labels {
    if text.starts_with(namespace) {
      text.slice(0, namespace.size) == namespace and @index.has(namespace)
    }
  } by {
    utf8_match(text, namespace, 0)
  }

  sizes = @index.sizes_to_try(text).all()
  for at, size in sizes {
    invariant every namespace, _ in @labels {
      if text.starts_with(namespace) and passes(namespace) { sizes[at..].has(namespace.size) }
    }

    beginning = text.slice(0, size) else continue
    if passes(beginning) and @has_namespace(beginning) { return true }
  }

  false
}

// Returns the shortest form of an identifier. It's left unshortened if no prefix saves anything.
pub fn Legend.shorten(self, identifier: Str) -> Text {
  claim @reads_as(result, identifier)
  claim result.bytes == plain_form(identifier) or result.size < plain_form(identifier).size
  claim @is_shortest_size(result.size, identifier)

  // No namespace that matches can end inside a character.
  prove every _, namespace in @namespaces {
    if identifier.starts_with(namespace) { identifier.is_boundary(namespace.size) }
  } by {
    utf8_match(identifier, namespace, 0)
  }

  // The best form so far has this size, and any label stands for the first `cut` bytes.
  var best_size = identifier.size + if needs_brackets(identifier) { "<>".size } else { 0 }
  var best_label: Str? = none, cut = 0

  // The longest go first, so that few of the namespaces around them need to be looked up.
  sizes = @index.sizes_to_try(identifier).all()
  for at, size in reverse sizes {
    invariant if best_label is some(label) {
      @namespaces.get(label) is some(namespace)
        and namespace.size == cut
        and can_write(identifier, label, namespace)
        and best_size == label.size + 1 + identifier.size - cut
        and best_size < plain_form(identifier).size
    } else {
      best_size == plain_form(identifier).size
    }

    invariant every label, namespace in @namespaces {
      if can_write(identifier, label, namespace) and sizes[at..].has(namespace.size) {
        best_size <= label.size + 1 + identifier.size - namespace.size
      }
    }

    if identifier.size - size >= best_size { continue }
    namespace = identifier.slice(0, size) else continue
    remainder = identifier[size..]
    labels = @labels.get(namespace) else continue
    label = labels.before(remainder) else continue
    form_size = label.size + 1 + remainder.size
    if form_size < best_size
        or (form_size == best_size and best_label is not none and @ranks[size] < @ranks[cut]) {
      best_size = form_size
      best_label = label
      cut = size
    }
  }

  label = best_label else return unshortened(identifier)
  form = "{label}:{identifier[cut..]}"
  proof only_a_scheme_begins_an_address(label, identifier[cut..], form)
  form
}

// Returns the identifier that a form stands for.
pub fn Legend.expand(self, form: Str) -> Text fails ExpandError {
  claim every identifier: Text {
    @reads_as(form, identifier) == (succeeds and result == identifier)
  }

  if form.strip_prefix("<") is some(rest) {
    return rest.strip_suffix(">") else fail :unclosed_bracket
  }

  if is_web_address(form) { return form }
  (label, after_colon) = form.cut(':')
  remainder = after_colon else return form
  namespace = @namespace(label) else fail :unknown_label(label)
  namespace + remainder
}

// Of one namespace's labels, the two that may be written. A tie goes to the one that came first.
data Labels {
  // The shortest.
  best: Text,
  // The shortest of the others, apart from the web schemes. It's written where the best would make
  // the form look like a web address. Few namespaces have one, so it's boxed to keep the map small.
  spare: Box<Text>?,
}

fn Labels.add(edit self, label: Str) {
  if label.size < @best.size {
    if not is_web_scheme(@best) { @spare = Box.of(@best) }
    @best = label
  } else if not is_web_scheme(label) {
    if @spare is some(spare) and spare.size <= label.size { return }
    @spare = Box.of(label)
  }
}

// Returns the shortest label that can be written before this remainder.
fn Labels.before(self, remainder: Str) -> Str? {
  from self

  if is_web_scheme(@best) and remainder.starts_with("//") { return try @spare }
  @best
}

pub fn unshortened(identifier: Str) -> Text {
  claim result.bytes == plain_form(identifier)

  if needs_brackets(identifier) { "<{identifier}>" } else { identifier }
}

fn needs_brackets(identifier: Str) -> Bool {
  not is_web_address(identifier) and looks_like_markup(identifier)
}

// Whether some of this text could be taken for a bracket, or for the colon after a label.
fn looks_like_markup(text: Str) -> Bool { text.starts_with("<") or text.has(':') }

// The claims above are written in terms of these definitions.

// What a form means.
pub spec fn Legend.reads_as(self, form: Str, identifier: Str) -> Bool {
  if form.starts_with("<") { return form.bytes == ['<'] + identifier.bytes + ['>'] }
  if begins_like_the_web(form) { return form == identifier }
  colon = form.bytes.find(':') else return form == identifier
  @namespaces.get(form[..colon]) is some(namespace)
    and identifier.bytes == namespace.bytes + form.bytes[colon + 1..]
}

// How an identifier is written with no prefix.
pub spec fn plain_form(identifier: Str) -> [u8] {
  if begins_like_the_web(identifier) { return identifier.bytes }
  is_bracketed = identifier.starts_with("<") or identifier.has(':')
  if is_bracketed { ['<'] + identifier.bytes + ['>'] } else { identifier.bytes }
}

pub spec fn begins_like_the_web(text: Str) -> Bool {
  text.starts_with("http://") or text.starts_with("https://")
}

// The identifier begins with the namespace, and its short form wouldn't look like a web address.
pub spec fn can_write(identifier: Str, label: Str, namespace: Str) -> Bool {
  identifier.starts_with(namespace)
    and not ((label == "http" or label == "https")
      and identifier.bytes[namespace.size..].starts_with("//"))
}

// The size of "label:remainder", for an identifier that begins with the prefix's namespace.
pub spec fn short_size(identifier: Str, prefix: Prefix) -> Int {
  prefix.label.size + 1 + identifier.size - prefix.namespace.size
}

// The size of an identifier's shortest form, with any one of these prefixes or with none.
pub spec fn shortest_size(identifier: Str, prefixes: [Prefix]) -> Int {
  claim 0 <= result <= plain_form(identifier).size
  claim every prefix in prefixes {
    if can_write(identifier, prefix.label, prefix.namespace) {
      result <= short_size(identifier, prefix)
    }
  }

  claim result == plain_form(identifier).size or any prefix in prefixes {
    can_write(identifier, prefix.label, prefix.namespace)
      and result == short_size(identifier, prefix)
  }

  last = prefixes.last() else return plain_form(identifier).size
  others = shortest_size(identifier, prefixes[..prefixes.size - 1])
  if can_write(identifier, last.label, last.namespace) {
    min(others, short_size(identifier, last))
  } else {
    others
  }
}

// Wherever this label could be written, one of the two can, and is no longer.
spec fn Labels.do_as_well_as(self, label: Str) -> Bool {
  @best.size <= label.size
    and (is_web_scheme(label)
      or @best == label
      or (@spare is some(spare) and spare.size <= label.size))
}

spec fn Legend.can_declare(self, prefix: Prefix) -> Bool {
  not looks_like_markup(prefix.label)
    and if @namespaces.get(prefix.label) is some(meaning) { meaning == prefix.namespace }
}

// Each of these labels has its meaning, and there are no other labels.
pub spec fn Legend.declares_exactly(self, prefixes: [Prefix]) -> Bool {
  (every prefix in prefixes { @namespaces.get(prefix.label) == prefix.namespace })
    and every label, _ in @namespaces {
      any prefix in prefixes { prefix.label == label }
    }
}

pub spec fn has_namespace(prefixes: [Prefix], namespace: Str) -> Bool {
  any prefix in prefixes { prefix.namespace == namespace }
}

pub spec fn are_declarable(prefixes: [Prefix]) -> Bool {
  every a in prefixes {
    not a.label.starts_with("<")
      and not a.label.has(':')
      and every b in prefixes { a.label != b.label or a.namespace == b.namespace }
  }
}

// Some form of the identifier has this size, and none is shorter.
pub spec fn Legend.is_shortest_size(self, size: Int, identifier: Str) -> Bool {
  size <= plain_form(identifier).size
    and (every label, namespace in @namespaces {
      if can_write(identifier, label, namespace) {
        size <= label.size + 1 + identifier.size - namespace.size
      }
    })
    and (size == plain_form(identifier).size or any label, namespace in @namespaces {
      can_write(identifier, label, namespace)
        and size == label.size + 1 + identifier.size - namespace.size
    })
}

proof fn only_a_scheme_begins_an_address(label: Str, remainder: Str, form: Str) {
  require not label.has(':'), form.bytes == label.bytes + [':'] + remainder.bytes
  claim begins_like_the_web(form)
    == ((label == "http" or label == "https") and remainder.starts_with("//"))
}

// So a legend's forms can be measured from its declarations alone.
pub proof fn shortest_by_declarations(
  legend: Legend,
  prefixes: [Prefix],
  identifier: Str,
  size: Int,
) {
  require legend.declares_exactly(prefixes), legend.is_shortest_size(size, identifier)
  claim size == shortest_size(identifier, prefixes)
}

pub proof fn namespace_is_declared(legend: Legend, prefixes: [Prefix], namespace: Str) {
  require legend.declares_exactly(prefixes)
  claim legend.has_namespace(namespace) == has_namespace(prefixes, namespace)
}
