// The third step, which prices the labeled candidates, and keeps those that would pay alone.

import ../core/legend { Prefix }
import ../core/options { Options }
import ../core/selection { PricedRange }
import ../core/tree { Branch }
import ./labels { are_all_different }
import ./setting { Setting }

// A prefix that could be added, and what the selection needs to know about it.
pub data Offer { prefix: Prefix, range: PricedRange }

// Returns an offer for each branch that would pay for itself with its label.
pub fn paying_offers(setting: Setting, branches: [Branch], labels: [Text?]) -> List<Offer> {
  proved require every branch in branches { branch.start <= branch.end <= setting.saved.size }
  proved require tree.are_in_tree_order(branches)
    and labels.size == branches.size
    and are_all_different(labels)
  claim every offer in result { offer.is_from(branches, labels, setting.options) }
  claim are_offered(setting, branches, labels, result)
  claim are_in_order(result) and prefixes_of(result).all_distinct(prefix => prefix.label)

  var offers = List<Offer>()
  for at, branch in branches {
    invariant every offer in offers {
      every later in at..branches.size {
        tree.precedes(offer.branch(), branches[later]) and labels[later] != offer.prefix.label
      }
    }

    label = labels[at] else continue
    range = setting.price(branch, label.size)
    if range.gain_alone(setting.saved) > 0 {
      offers.push(Offer { prefix: Prefix { label, namespace: branch.namespace }, range })
    }
  }

  offers
}

// The claims on offers are written in terms of these definitions.

pub spec fn prefixes_of(offers: [Offer]) -> [Prefix] { offers.map(offer => offer.prefix) }

pub spec fn Offer.branch(self) -> Branch {
  Branch { namespace: @prefix.namespace, start: @range.start, end: @range.end }
}

pub spec fn Offer.is_fair(self, setting: Setting) -> Bool {
  setting.allows(@prefix.namespace)
    and setting.is_rightly_labeled(@prefix)
    and @is_priced(setting.sorted, setting.options)
}

pub spec fn are_priced(setting: Setting, offers: [Offer]) -> Bool {
  every offer in offers { offer.is_priced(setting.sorted, setting.options) }
}

// The range says truly what the prefix applies to, saves and costs.
spec fn Offer.is_priced(self, sorted: [Str], options: Options) -> Bool {
  @branch().is_range_in(sorted) and @has_true_sizes(options)
}

spec fn Offer.has_true_sizes(self, options: Options) -> Bool {
  Prefix { label, namespace } = @prefix
  @range.saving == namespace.size - label.size - 1
    and @range.cost == label.size + namespace.size + options.declaration_overhead
}

spec fn Offer.is_from(self, branches: [Branch], labels: [Text?], options: Options) -> Bool {
  @has_true_sizes(options) and any at, branch in branches {
    branch == @branch() and at < labels.size and labels[at] == @prefix.label
  }
}

pub spec fn are_in_order(offers: [Offer]) -> Bool {
  every j in 0..offers.size {
    every i in 0..j { tree.precedes(offers[i].branch(), offers[j].branch()) }
  }
}

// Each branch is offered, if it has a label and pays with it.
pub spec fn are_offered(
  setting: Setting,
  branches: [Branch],
  labels: [Text?],
  offers: [Offer],
) -> Bool {
  require branches.size == labels.size,
    every branch in branches { branch.start <= branch.end <= setting.saved.size }

  every at in 0..branches.size {
    if labels[at] is some(label) and setting.gain_for(branches[at], label.size) > 0 {
      any offer in offers { offer.branch() == branches[at] }
    }
  }
}
