// The last step, which searches for the offers that together make the total shortest.

part proofs/gaps, proofs/picks

import ../core/legend { Prefix, can_write, shortest_size }
import ../core/options { Options }
import ../core/selection { Choice, PricedRange }
import ../core/tree
import ../core/web_schemes { is_web_scheme }
import ../terms { all_shorten, are_distinct, are_unlike, total_length }
import ./offers { Offer, are_in_order, are_priced, prefixes_of }
import ./setting { Setting }

// An offer has a gap if it can't write every identifier in its range. Only "http" and "https" can
// have one, and this bound is what limits the depth of best_of.
type GapCount = Int where 0 <= it <= 2

// Returns the prefixes of the offers that make the total shortest, in order of their namespaces.
//
// The selection can't price an offer that has a gap, so such an offer is tried both ways. That
// makes at most four searches.
pub fn best_of(
  setting: Setting,
  offers: [Offer],
  limit: Size,
  most_gaps: GapCount = 2,
) -> List<Prefix> {
  proved require can_choose_from(setting, offers) and web_schemes_among(offers) <= most_gaps
  claim result.size <= limit and are_distinct(result) and are_among(result, offers)
  claim all_shorten(setting.sorted, setting.agreed, result, setting.options)
  claim is_unbeaten(setting, result, offers, limit)
  claim setting.total_with(result) <= setting.total_with([])
  decreases most_gaps

  at = offers.find_where(offer => has_gap(setting, offer.prefix))
    else return best_without_gaps(setting, offers, limit)
  prefix = offers[at].prefix
  others = offers[..at] + offers[at + 1..]
  proof others_remain(setting, offers, at, others)
  if_skipped = best_of(setting, others, limit, most_gaps - 1)
  if limit == 0 { return if_skipped }

  after = setting.with_agreed([prefix])
  rest = best_of(after, others, limit - 1, most_gaps - 1)
  var if_picked: List<Prefix> = [prefix]
  if_picked.extend(rest)
  if_picked.sort_by(each => each.namespace[..])
  proof picked_is_valid(offers, prefix, others, rest, if_picked)
  spec ways = Ways { prefix, others, if_skipped, rest, if_picked }
  proof one_way_is_best(setting, after, offers, limit, ways)

  // A tie goes to skipping, so that the prefix pays for itself.
  pays = setting.net_saving(if_picked) > setting.net_saving(if_skipped)
  if pays { if_picked } else { if_skipped }
}

// Whether some identifier that it begins can't use it, as the form would look like a web address.
fn has_gap(setting: Setting, prefix: Prefix) -> Bool {
  claim if result { is_web_scheme(prefix.label) } else { is_gapless(prefix, setting.sorted) }

  is_web_scheme(prefix.label)
    and tree.branch_for("{prefix.namespace}//", setting.sorted) is not none
}

// This is best_of for offers that the selection can price.
fn best_without_gaps(setting: Setting, offers: [Offer], limit: Size) -> List<Prefix> {
  proved require can_choose_from(setting, offers) and are_gapless(setting, offers)
  claim result.size <= limit and are_distinct(result) and are_among(result, offers)
  claim all_shorten(setting.sorted, setting.agreed, result, setting.options)
  claim is_unbeaten(setting, result, offers, limit)
  claim setting.total_with(result) <= setting.total_with([])

  ranges = offers.map(offer => offer.range)
  picks = selection.select(ranges, setting.saved, limit)
  proof selection.paying_picks_differ(ranges, setting.saved, picks)
  picked = picks.map(pick => copy offers[pick].prefix)
  added = picked.sorted_by(prefix => prefix.namespace[..])
  proof picks_carry_over(setting, offers, picks, limit, added)
  proof rivals_have_positions(setting, offers, limit, added)
  added
}

// The claims on best_of are written in terms of these definitions.

spec fn can_choose_from(setting: Setting, offers: [Offer]) -> Bool {
  are_priced(setting, offers)
    and are_in_order(offers)
    and are_distinct(prefixes_of(offers))
    and every offer in offers {
      not offer.prefix.label.starts_with("<") and not offer.prefix.label.has(':')
    }
}

spec fn are_among(prefixes: [Prefix], offers: [Offer]) -> Bool {
  every prefix in prefixes {
    any offer in offers { offer.prefix == prefix }
  }
}

// Another choice of prefixes, which may be any list of any size.
pub spec data Rival { prefixes: List<Prefix> }

// No other choice of offers within the limit makes the total shorter.
pub spec fn is_unbeaten(setting: Setting, added: [Prefix], offers: [Offer], limit: Int) -> Bool {
  every rival: Rival {
    if are_among(rival.prefixes, offers) and rival.prefixes.size <= limit {
      setting.total_with(added) <= setting.total_with(rival.prefixes)
    }
  }
}
