// What a caller can change about how prefixes are chosen.

pub data Options {
  // A new prefix has to end with one of these characters.
  boundaries: AsciiSet = ascii_set("/#:"),
  // What a declaration takes besides its label and namespace. The default suits a Prefix that's
  // printed on a line of its own, as "label = namespace".
  declaration_overhead: Size = 4,
  // Whether to rule out new prefixes inside a catalogued namespace that ends at a boundary, unless
  // they're catalogued too. Readers expect "doi:10.1038/1", though "doi_10:1" is shorter. The
  // namespaces "http://" and "https://" themselves are never kept whole.
  keep_namespaces_whole: Bool = false,
}
