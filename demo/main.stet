// A program that uses the package. It prints a report's links in short form, under their legend.
import prefixes { Prefix }

const links: List<Text> = [
  "https://example.org/people/ann",
  "https://example.org/people/bob",
  "https://example.org/people/carmen",
  "http://xmlns.com/foaf/0.1/knows",
  "https://github.com/example/atlas/issues/12",
  "https://github.com/example/atlas/issues/40",
  "https://github.com/example/beacon/issues/3",
  "https://github.com/example/beacon/issues/7",
  "https://github.com/example/beacon/issues/9",
  "/var/log/nginx/access.log",
  "/var/log/nginx/error.log",
  "/var/log/nginx/error.log.1",
  "/etc/hosts",
  "mailto:ann@example.org",
]

fn main() {
  agreed = [Prefix { label: "foaf", namespace: "http://xmlns.com/foaf/0.1/" }]
  report = prefixes.compact(links, limit: 4, agreed: agreed)

  for prefix in report.legend.prefixes() { Console.print("{prefix}") }
  Console.print("")
  for form in report.forms { Console.print(form) }

  // The legend reads forms back, and shortens identifiers that it hasn't seen.
  Console.print("")
  Console.print(report.legend.expand("people:bob"))
  Console.print(report.legend.shorten("https://example.org/people/dev"))
}
