// Why what holds for the sorted identifiers holds for them as they were given.

part of pipeline

proof fn totals_ignore_identifier_order(
  identifiers: [Text],
  sorted: [Text],
  agreed: [Prefix],
  options: Options,
  added: [Prefix],
) {
  require is_permutation(sorted, identifiers)
  claim all_shorten(identifiers, agreed, added, options)
    == all_shorten(sorted, agreed, added, options)
  claim total_length(identifiers, agreed + added, options)
    == total_length(sorted, agreed + added, options)
  claim total_length(identifiers, agreed, options) == total_length(sorted, agreed, options)

  prove every at in 0..added.size {
    total_length(identifiers, agreed + added.without(at), options)
      == total_length(sorted, agreed + added.without(at), options)
  }
}

proof fn labels_ignore_identifier_order(setting: Setting, identifiers: [Text], namespace: Str) {
  require is_permutation(setting.sorted, identifiers)
  claim setting.known_label(namespace)
    == known_label(namespace, identifiers, setting.agreed, setting.catalogue.entries)
  claim every label: Text {
    is_free(label, setting.sorted, setting.agreed) == is_free(label, identifiers, setting.agreed)
  }
}
