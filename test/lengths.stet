// Checks that long identifiers take about as long when their lengths vary as when they're equal.
import prefixes { Legend }
import tasks

// Times are only compared this loosely because other scripts run beside this one.
fn allowance(usual: Duration) -> Duration { usual * 5 + 1s }

// Runs the job on both inputs, and returns whether it kept up on the varied one.
fn keeps_up(name: Str, equal: [Text], varied: [Text], job: fn([Text])) -> Bool {
  start = Clock.monotonic()
  job(equal)
  middle = Clock.monotonic()
  limits = tasks.Limits { cpu: :total(allowance(middle - start)) }
  tasks.isolated(limits: limits, () => job(varied)) catch e {
    Console.print("{name}: {middle - start} if equal, and if varied, {e}")
    return false
  }

  Console.print("{name}: {middle - start} if equal, {Clock.monotonic() - middle} if varied")
  true
}

// Compacts with room for just the prefixes that are expected, and then shortens each identifier
// again with a legend that's rebuilt from the declarations.
fn compact_and_rebuild(identifiers: [Text], expected: Size) {
  report = prefixes.compact(identifiers, expected) catch e { panic("{e}") }
  if report.added.size != expected { panic("{report.added.size} were added") }

  rebuilt = Legend.of(report.legend.prefixes()) catch e { panic("{e}") }
  for i, form in report.forms {
    original = rebuilt.expand(form) catch e { panic("{e}") }
    if original != identifiers[i] or rebuilt.shorten(original) != form { panic("{form} is wrong") }
  }
}

fn images(padding: fn(Size) -> Int) -> List<Text> {
  List.filled_by(30_000, at => {
    i = at / 3
    "data:image/png;base64,{i.zero_pad(5)}{"A".repeat(padding(i))}/x"
  })
}

fn signed_links(padding: fn(Size) -> Int) -> List<Text> {
  List.filled_by(200_000, at => {
    i = at / 10
    "https://cdn.example.org/v?token={i.zero_pad(5)}{"A".repeat(padding(i))}/x"
  })
}

fn main() -> u8 {
  results = [
    keeps_up(
      "images",
      images(_ => 11_000),
      images(i => 1_000 + 2 * i),
      identifiers => compact_and_rebuild(identifiers, 10_000),
    ),
    keeps_up(
      "signed links",
      signed_links(_ => 1_100),
      signed_links(i => 200 + i % 1_800),
      identifiers => compact_and_rebuild(identifiers, 20_000),
    ),
  ]

  if results.has(false) { 1 } else { 0 }
}
