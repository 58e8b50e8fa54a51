// Runs a large collection in which both "http" and "https" have to be tried both ways, which is the
// most searches that a call can make. It fails if that takes far longer than it should.
import prefixes { Prefix }
import ./timed { run }

const catalogue: List<Prefix> = [
  Prefix { label: "http", namespace: "/srv/first/mirror/" },
  Prefix { label: "https", namespace: "/srv/second/mirror/" },
]

fn main() -> u8 {
  // One path in seven has two more slashes after its mirror.
  paths = List.filled_by(1_000_000, i => {
    slashes = if i % 7 == 0 { "//" } else { "" }
    "{catalogue[i % 2].namespace}{slashes}project{i % 5_003}/{i}"
  })

  added = run("gaps", paths, 500, catalogue: catalogue)
  is_right = added.size == 500 and catalogue.all(entry => added.has(entry))
  if is_right { 0 } else { 1 }
}
