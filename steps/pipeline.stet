// Chooses the new prefixes, by running these steps on a Setting:
//   candidates  finds the namespaces that may get a prefix
//   labels      gives them their labels
//   offers      prices them, and keeps those that would pay alone
//   choice      searches for the best set of those within the limit

part proofs/candidates, proofs/order

import ../core/catalogue { Catalogue }
import ../core/legend { Legend, Prefix, has_namespace, shortest_size }
import ../core/naming { max_label_size }
import ../core/options { Options }
import ../core/tree { Branch, ends_at_boundary }
import ../core/web_schemes { is_web_scheme }
import ../terms {
  all_shorten, are_distinct, beats_any_one, is_candidate, is_free, is_labeled_candidate,
  is_rightly_labeled, known_label, splits_a_namespace, total_length,
}
import ./candidates { candidate_branches, has_every_candidate }
import ./choice { Rival, best_of, is_unbeaten }
import ./labels { all_fit, labels_for }
import ./offers { Offer, are_in_order, are_offered, are_priced, paying_offers, prefixes_of }
import ./setting { Setting }

// Returns the prefixes to add to the agreed ones, in order of their namespaces.
pub fn new_prefixes(
  identifiers: [Text],
  limit: Size,
  agreed_legend: Legend,
  catalogue: Catalogue,
  options: Options,
  agreed: ProofOnly<List<Prefix>>,
) -> List<Prefix> {
  proved require agreed_legend.declares_exactly(agreed)
  claim all_shorten(identifiers, agreed, result, options)
  claim total_length(identifiers, agreed + result, options)
    <= total_length(identifiers, agreed, options)
  claim if limit > 0 {
    beats_any_one(identifiers, agreed, catalogue.entries, result, options)
  }

  claim result.size <= limit
  claim are_distinct(result)
  claim every prefix in result {
    ends_at_boundary(prefix.namespace, options.boundaries)
      and not has_namespace(agreed, prefix.namespace)
      and not splits_a_namespace(prefix.namespace, catalogue.entries, options)
      and is_rightly_labeled(prefix, identifiers, agreed, catalogue.entries)
  }

  var sorted = identifiers.map(identifier => identifier[..])
  sorted.sort()

  setting = Setting.new(sorted, agreed, agreed_legend, catalogue, options)
  offers = offers_for(setting, agreed_legend)
  added = best_of(setting, offers, limit)
  proof totals_ignore_identifier_order(identifiers, sorted, agreed, options, added)
  prove every prefix in added {
    is_rightly_labeled(prefix, identifiers, agreed, catalogue.entries)
  } by {
    labels_ignore_identifier_order(setting, identifiers, prefix.namespace)
  }

  proof if limit > 0 {
    no_one_candidate_is_better(setting, identifiers, offers, limit, added)
  }

  added
}

// Returns an offer for each candidate that might pay for itself, in the tree's order.
fn offers_for(setting: Setting, agreed_legend: Legend) -> List<Offer> {
  proved require agreed_legend.declares_exactly(setting.agreed)
  claim every offer in result { offer.is_fair(setting) }
  claim are_in_order(result)
  claim are_distinct(prefixes_of(result))
  claim leaves_none_out(setting, result)

  branches = candidate_branches(setting, agreed_legend)
  labels = labels_for(setting, agreed_legend, branches)
  offers = paying_offers(setting, branches, labels)
  proof none_is_left_out(setting, branches, labels, offers)
  offers
}
