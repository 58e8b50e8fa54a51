// Checks that long identifiers take about as long when their lengths vary as when they're equal.
import codec
import prefixes { Legend, Options, Prefix }
import random
import tasks

// Times are only compared this loosely because other scripts run beside this one.
fn allowance(usual: Duration) -> Duration { usual * 5 + 1s }

// Runs the job on both inputs, and returns whether it kept up on the varied one.
fn keeps_up(name: Str, equal: [Text], varied: [Text], job: fn([Text])) -> Bool {
  start = Clock.monotonic()
  job(equal)
  middle = Clock.monotonic()
  limits = tasks.Limits { cpu: :total(allowance(middle - start)) }
  tasks.isolated(limits: limits, () => job(varied)) catch e {
    Console.print("{name}: {middle - start} if equal, and if varied, {e}")
    return false
  }

  Console.print("{name}: {middle - start} if equal, {Clock.monotonic() - middle} if varied")
  true
}

// Compacts with room for just the prefixes that are expected, and then shortens each identifier
// again with a legend that's rebuilt from the declarations.
fn compact_and_rebuild(identifiers: [Text], expected: Size) {
  report = prefixes.compact(identifiers, expected) catch e { panic("{e}") }
  if report.added.size != expected { panic("{report.added.size} were added") }

  rebuilt = Legend.of(report.legend.prefixes()) catch e { panic("{e}") }
  for i, form in report.forms {
    original = rebuilt.expand(form) catch e { panic("{e}") }
    if original != identifiers[i] or rebuilt.shorten(original) != form { panic("{form} is wrong") }
  }
}

fn images(padding: fn(Size) -> Int) -> List<Text> {
  List.filled_by(30_000, at => {
    i = at / 3
    "data:image/png;base64,{i.zero_pad(5)}{"A".repeat(padding(i))}/x"
  })
}

fn signed_links(padding: fn(Size) -> Int) -> List<Text> {
  List.filled_by(200_000, at => {
    i = at / 10
    "https://cdn.example.org/v?token={i.zero_pad(5)}{"A".repeat(padding(i))}/x"
  })
}

// The ways in which long namespaces can differ from each other.
type Shape = at_the_start | at_the_end | only_in_length | nested | random

fn Shape.namespace(self, number: Size, size: Size) -> Text {
  match self {
    :at_the_start => "/{number.zero_pad(5)}{"A".repeat(size)}/"
    :at_the_end => "/{"A".repeat(size)}{number.zero_pad(5)}/"
    :only_in_length => "/{"A".repeat(size)}/"
    :nested => "/A".repeat(size / 2) + "/"
    :random => {
      var rng = random.new(number)
      "/{codec.base64(List.filled_by(size * 3 / 4, _ => u8(rng.below(256))))}/"
    }
  }
}

// The ways in which a caller can have identifiers matched against many namespaces.
type Job = shorten | shorten_near_misses | agree | keep_whole

fn Job.run(self, namespaces: [Text]) fails prefixes.PrefixError {
  declared =
    List.filled_by(namespaces.size, i => Prefix { label: "p{i}", namespace: namespaces[i] })

  // A near miss differs from a namespace only in its last byte.
  identifiers = namespaces.flat_map(namespace => List.filled_by(3, file => match self {
    :shorten | :agree => "{namespace}{file}"
    :shorten_near_misses | :keep_whole => "{namespace.trim_suffix("/")}-/{file}"
  }))

  match self {
    :shorten | :shorten_near_misses => {
      legend = Legend.of(declared)
      for identifier in identifiers { _ = legend.shorten(identifier) }
    }
    :agree => _ = prefixes.compact(identifiers, 0, declared)
    :keep_whole => {
      // With so many boundaries, candidates nest deeply, which slows the search whatever their
      // lengths. The overhead stops any of them from paying, so only the matching is timed.
      options = Options {
        boundaries: ascii_set("/A"),
        declaration_overhead: 1 << 40,
        keep_namespaces_whole: true,
      }

      _ = prefixes.compact(identifiers, 0, [], options, declared)
    }
  }
}

fn main() -> u8 {
  var results: List<Bool> = [
    keeps_up(
      "images",
      images(_ => 11_000),
      images(i => 1_000 + 2 * i),
      identifiers => compact_and_rebuild(identifiers, 10_000),
    ),
    keeps_up(
      "signed links",
      signed_links(_ => 1_100),
      signed_links(i => 200 + i % 1_800),
      identifiers => compact_and_rebuild(identifiers, 20_000),
    ),
  ]

  // Whatever the shape, no job should take much longer than it does on as much plain text.
  equal = List.filled_by(4_000, i => Shape.at_the_start.namespace(i, 9_000))
  for shape in Shape.all {
    varied = List.filled_by(4_000, i => shape.namespace(i, 1_000 + 4 * i))
    for job in Job.all {
      results.push(keeps_up("{shape}, {job}", equal, varied, namespaces => {
        job.run(namespaces) catch e { panic("{e}") }
      }))
    }
  }

  if results.has(false) { 1 } else { 0 }
}
