// What the examples share.
import prefixes { Compaction, Legend, Options, Prefix }

pub const whole = Options { keep_namespaces_whole: true }

// Returns the namespace followed by each of the numbers from 1 to count.
pub fn numbered(namespace: Str, count: Size) -> List<Text> {
  List.filled_by(count, i => "{namespace}{i + 1}")
}

pub fn entry(label: Str, namespace: Str) -> Prefix { Prefix { label, namespace } }

pub fn legend_of(pairs: [(Str, Str)]) -> Legend {
  Legend.of(pairs.map(((label, namespace)) => Prefix { label, namespace }))
}

// Returns all of a report's declarations, as they're printed.
pub fn declared(report: Compaction) -> List<Text> {
  report.legend.prefixes().map(prefix => "{prefix}")
}

// Returns the new prefixes as they're printed, with a limit of 5.
pub fn added(
  identifiers: [Text],
  catalogue: [Prefix],
  agreed: [Prefix] = [],
  options: Options = Options {},
) -> List<Text> {
  prefixes.compact(identifiers, 5, agreed, options, catalogue).added.map(prefix => "{prefix}")
}

// Returns the bytes of the forms, and of the declarations with a line for each.
pub fn total_of(report: Compaction) -> Int {
  declared(report).sum(line => line.size + 1) + report.forms.sum(form => form.size)
}
