// Examples of how web addresses are written and read, as a caller sees it.
import prefixes { Legend, Prefix }
import ./helpers { entry, numbered, total_of }

test "an unshortened web address is written as it is, whatever follows" {
  identifiers: List<Text> = [
    "https://example.org/a",
    "http://example.org:8080/b?x=1",
    "https://",
    "http://<a b>\n",
    "/etc/hosts",
  ]

  report = prefixes.compact(identifiers + ["mailto:ann@example.org"], 0)
  expect report.forms == identifiers + ["<mailto:ann@example.org>"]
  expect identifiers.map(form => report.legend.expand(form)) == identifiers
}

test "what's only like a web address keeps its brackets" {
  identifier = each(
    "HTTPS://example.org/a",
    "https:/example.org/a",
    "ftp://example.org/a",
    "git+https://example.org/a",
    "<https://example.org/a>",
    " http://example.org/a",
    "http:",
  )
  report = prefixes.compact([identifier], 0)
  expect report.forms == ["<{identifier}>"] and report.legend.expand(report.forms[0]) == identifier
}

test "a web address expands to itself, with or without brackets" {
  legend = Legend.of([])
  expect legend.expand(each("https://example.org/a", "<https://example.org/a>"))
    == "https://example.org/a"
  expect legend.expand("ftp://example.org/a") fails :unknown_label("ftp")
  expect legend.expand("https:a") fails :unknown_label("https")
}

test "a bare address with another scheme is read as a short form if that scheme is a label" {
  (paths, address) = (numbered("/srv/public/ftp/", 9), "ftp://example.org/a")
  report = prefixes.compact(paths, 5)
  expect report.added == [entry("ftp", "/srv/public/ftp/")]
  expect report.legend.shorten(address) == "<{address}>"
  expect report.legend.expand("<{address}>") == address
  expect report.legend.expand(address) == "/srv/public/ftp///example.org/a"

  both = prefixes.compact(paths + [address], 5)
  expect both.added == [entry("ftp_public", "/srv/public/ftp/")]
  expect both.legend.expand(address) fails :unknown_label("ftp")
}

test "a prefix that only paid by saving the brackets isn't declared" {
  pages = numbered("https://www.example.org/", 3)
  two = prefixes.compact(pages[..2], 5)
  expect two.added == [] and total_of(two) == 50

  three = prefixes.compact(pages, 5)
  expect three.added == [Prefix { label: "example", namespace: "https://www.example.org/" }]
  expect total_of(three) == 62
  expect three.legend.shorten("https://example.net/1") == "https://example.net/1"
}

test "a prefix is only used if it's shorter than the address without brackets" {
  (label, form) = each(("website", "https://example.org/a"), ("secure", "secure:example.org/a"))
  agreed = [Prefix { label, namespace: "https://" }]
  expect prefixes.compact(["https://example.org/a"], 5, agreed).forms == [form]
}
