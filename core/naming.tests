fn labels_for(namespaces: [Str], reserved: [Text] = []) -> List<Text> {
  var namer = Namer.new(ascii_set("/#:"), Set.of(reserved))
  namespaces.map(namespace => namer.label(namespace))
}

test "a label is the last word that reads like a name" {
  expect labels_for([
    "http://xmlns.com/foaf/0.1/",
    "https://schema.org/",
    "http://www.w3.org/1999/02/22-rdf-syntax-ns#",
    "https://api.github.com/v3/",
    "urn:ISBN:",
    "/var/log/nginx/2027/",
  ]) == ["foaf", "schema", "rdf", "github", "isbn", "nginx"]
}

test "a filler is skipped, in any case" {
  filler = each("http", "https", "www", "api", "com", "org", "net", "edu", "gov", "WWW")
  expect labels_for(["/atlas/{filler}/"]) == ["atlas"]
}

test "a word that's abbreviated to a filler is skipped too" {
  expect labels_for(["https://repo.example/apache/httpcomponents/"]) == ["apache"]
}

test "a name begins with three letters" {
  expect labels_for(["/docs/ab1/", "/docs/abc1/", "/x/ab1/"]) == ["docs", "abc1", "ab1"]
}

test "a long word is abbreviated" {
  expect labels_for(["https://en.wikipedia.org/", "/resource/"]) == ["wiki", "resource"]
}

test "a namespace with no good word still gets a label" {
  expect labels_for(["http://www.w3.org/", "https://", "/2027/01/", "/日本語/"])
    == ["w3", "web", "ns", "ns_2"]
  expect labels_for(["http://10.0.0.1/"]) == ["web"]
}

test "namesakes are told apart by a word of their own" {
  expect labels_for(["/v1/users/", "/v2/users/", "/logs/2026/", "/logs/2027/"])
    == ["users", "users_v2", "logs", "logs_2027"]
}

test "a reserved label is passed over" {
  expect labels_for(["/docs/", "/ann/docs/"], ["docs", "docs_2"]) == ["docs_3", "docs_ann"]
}

test "numbers carry on past those that are taken" {
  expect labels_for(["/-/", "/+/", "/=/", "/~/"], ["ns_3", "ns_4"])
    == ["ns", "ns_2", "ns_5", "ns_6"]
}

test "words follow the caller's boundaries" {
  var namer = Namer.new(ascii_set("."), Set())
  expect namer.label("com.example.billing.") == "billing"
}

test "labels are distinct, and plain enough for any format" (
  namespaces: List<Text>,
  reserved: List<Text>,
) {
  labels = labels_for((namespaces + namespaces).map(namespace => namespace[..]), reserved)
  expect Set.of(labels).size == labels.size
  for label in labels {
    expect not reserved.has(label)
    expect label[0] is 'a'..='z' and label.bytes.all(byte => byte is 'a'..='z' | '0'..='9' | '_')
  }
}
