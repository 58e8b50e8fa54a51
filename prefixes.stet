// Shortens long identifiers, such as web addresses and resource paths, with a few named prefixes.
//
// `compact` chooses the prefixes and rewrites the identifiers. The Legend that it returns expands
// them again, and shortens any that come later. Lengths are in UTF-8 bytes.
//
// steps/pipeline.stet does the choosing, and terms.stet defines the words of the claims.

pub module

must not panic
must terminate

import ./core/catalogue { Catalogue }
import ./core/legend { plain_form, shortest_size }
import ./core/options
import ./core/tree { ends_at_boundary }
import ./steps/pipeline { new_prefixes }
import ./terms {
  all_shorten, are_distinct, are_unlike, beats_any_one, is_rightly_labeled, splits_a_namespace,
  total_length,
}

// core/legend.stet has the first four, with the Legend's methods, and core/options.stet the last.
pub type Prefix = legend.Prefix
pub type Legend = legend.Legend
pub type PrefixError = legend.PrefixError
pub type ExpandError = legend.ExpandError
pub type Options = options.Options

// A ready-made catalogue for linked data, to pass to `compact` or to extend.
pub const well_known: List<Prefix> = [
  Prefix { label: "rdf", namespace: "http://www.w3.org/1999/02/22-rdf-syntax-ns#" },
  Prefix { label: "rdfs", namespace: "http://www.w3.org/2000/01/rdf-schema#" },
  Prefix { label: "xsd", namespace: "http://www.w3.org/2001/XMLSchema#" },
  Prefix { label: "owl", namespace: "http://www.w3.org/2002/07/owl#" },
  Prefix { label: "skos", namespace: "http://www.w3.org/2004/02/skos/core#" },
  Prefix { label: "dcterms", namespace: "http://purl.org/dc/terms/" },
  Prefix { label: "foaf", namespace: "http://xmlns.com/foaf/0.1/" },
  Prefix { label: "schema", namespace: "https://schema.org/" },
  Prefix { label: "doi", namespace: "https://doi.org/" },
]

pub data Compaction {
  // All the declarations: the agreed prefixes in their order, and then the new ones.
  legend: Legend,
  // The new prefixes alone, in order of their namespaces.
  added: List<Prefix>,
  // The form of each identifier, in the order they were given.
  forms: List<Text>,
}

// Adds at most `limit` prefixes to the agreed ones, and writes each identifier in its shortest
// form. An identifier counts as often as it appears. The catalogue has labels that readers know
// already. Only it and the agreed prefixes can make this fail.
pub fn compact(
  identifiers: [Text],
  limit: Size,
  agreed: [Prefix] = [],
  options: Options = Options {},
  catalogue: [Prefix] = [],
) -> Compaction fails PrefixError {
  claim succeeds == (legend.are_declarable(agreed) and legend.are_declarable(catalogue))
  claim if succeeds {
    result.forms.size == identifiers.size
      and every i, form in result.forms { result.legend.reads_as(form, identifiers[i]) }
  }

  claim if succeeds { result.legend.declares_exactly(agreed + result.added) }

  // Each form is as short as the declarations allow, and uses a prefix only if that's shorter.
  claim if succeeds {
    every i, form in result.forms {
      form.size == shortest_size(identifiers[i], agreed + result.added)
        and (form.bytes == plain_form(identifiers[i])
          or form.size < plain_form(identifiers[i]).size)
    }
  }

  claim if succeeds { result.added.size <= limit }
  claim if succeeds {
    every prefix in result.added { ends_at_boundary(prefix.namespace, options.boundaries) }
  }

  claim if succeeds {
    every prefix in result.added { not splits_a_namespace(prefix.namespace, catalogue, options) }
  }

  // Without any one of the new prefixes the total would be longer, and with none it's no shorter.
  claim if succeeds { all_shorten(identifiers, agreed, result.added, options) }
  claim if succeeds {
    total_length(identifiers, agreed + result.added, options)
      <= total_length(identifiers, agreed, options)
  }

  // It can't just add nothing. The claims in steps/choice.stet compare sets of several prefixes.
  claim if succeeds and limit > 0 {
    beats_any_one(identifiers, agreed, catalogue, result.added, options)
  }

  // A new prefix shares neither its label nor its namespace with any other.
  claim if succeeds { are_distinct(result.added) }
  claim if succeeds {
    every prefix in result.added {
      every other in agreed { are_unlike(prefix, other) }
    }
  }

  claim if succeeds {
    every prefix in result.added { is_rightly_labeled(prefix, identifiers, agreed, catalogue) }
  }

  // A catalogued label never means anything else, unless the caller agreed on that meaning.
  claim if succeeds {
    every entry in catalogue {
      if result.legend.namespace(entry.label) is some(meaning) and meaning != entry.namespace {
        any prefix in agreed { prefix.label == entry.label and prefix.namespace == meaning }
      }
    }
  }

  // So the next report in a series can be given both as its catalogue.
  claim if succeeds { legend.are_declarable(catalogue + result.added) }

  var all = Legend.of(agreed)
  added =
    new_prefixes(identifiers, limit, all, Catalogue.of(catalogue), options, proof_only(agreed))
  legend.declare_all(edit all, added, proof_only(agreed)) catch _ { never }

  // Without this step, the claim on catalogued labels takes a long search to prove.
  prove every entry in catalogue {
    every prefix in added {
      prefix.label != entry.label or prefix.namespace == entry.namespace
    }
  }

  forms = identifiers.map(identifier => all.shorten(identifier))
  prove every i, form in forms { form.size == shortest_size(identifiers[i], agreed + added) } by {
    legend.shortest_by_declarations(all, agreed + added, identifiers[i], form.size)
  }

  Compaction { legend: all, added, forms }
}
