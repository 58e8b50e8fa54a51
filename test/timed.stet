// How the scripts run one large call, and print how long it took.
import prefixes { Options, Prefix }
import tasks

// This is some ten times what the slowest call takes.
const cpu_limit = 30s

// Compacts within the time limit, checks that every form expands, and returns the new prefixes.
pub fn run(
  name: Str,
  identifiers: [Text],
  limit: Size,
  agreed: [Prefix] = [],
  options: Options = Options {},
  catalogue: [Prefix] = [],
) -> List<Prefix> {
  start = Clock.monotonic()
  compaction = tasks.isolated(
    limits: tasks.Limits { cpu: :total(cpu_limit) },
    () => prefixes.compact(identifiers, limit, agreed, options, catalogue),
  )
  elapsed = Clock.monotonic() - start

  for i, form in compaction.forms {
    if compaction.legend.expand(form) != identifiers[i] { panic("{name}: {form} is wrong") }
  }

  before = identifiers.sum(identifier => identifier.size)
  after = compaction.forms.sum(form => form.size)
  Console.print("{name}: {before} bytes to {after}, {compaction.added.size} added, in {elapsed}")
  compaction.added
}
