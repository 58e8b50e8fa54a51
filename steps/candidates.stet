// The first step, which finds the namespaces that may get a new prefix.

import ../core/legend { Legend, has_namespace }
import ../core/tree { Branch }
import ../terms { splits_a_namespace }
import ./setting { Setting }

// Returns the longest shared beginnings and the catalogued namespaces, in the tree's order. It
// leaves out those that are agreed, or would split a namespace that has to be kept whole.
pub fn candidate_branches(setting: Setting, agreed_legend: Legend) -> List<Branch> {
  proved require agreed_legend.declares_exactly(setting.agreed)
  claim every branch in result {
    setting.allows(branch.namespace) and branch.is_range_in(setting.sorted)
  }

  claim tree.are_in_tree_order(result) and result.all_distinct(branch => branch.namespace)
  claim has_every_candidate(setting, result)

  Setting { sorted, catalogue, options, .. } = setting
  var branches = tree.branches(sorted, options.boundaries)
  branches.retain(branch => not catalogue.has_namespace(branch.namespace))
  if options.keep_namespaces_whole {
    branches.retain(branch => not catalogue.encloses(branch.namespace, options.boundaries))
  }

  prove branches.all_distinct(branch => branch.namespace)
  prove every branch in branches {
    not has_namespace(catalogue.entries, branch.namespace)
      and not splits_a_namespace(branch.namespace, catalogue.entries, options)
  }

  prove every namespace: Text {
    if setting.could_use(namespace) and not has_namespace(catalogue.entries, namespace) {
      any branch in branches { branch.namespace == namespace }
    }
  }

  branches.append(catalogue.branches(sorted, options.boundaries))
  prove branches.all_distinct(branch => branch.namespace)
  prove has_every_candidate(setting, branches)
  prove every namespace: Text {
    agreed_legend.has_namespace(namespace) == has_namespace(setting.agreed, namespace)
  } by {
    legend.namespace_is_declared(agreed_legend, setting.agreed, namespace)
  }

  branches.retain(branch => not agreed_legend.has_namespace(branch.namespace))
  prove every branch in branches { setting.allows(branch.namespace) }
  tree.in_tree_order(branches, proof_only(sorted))
}

pub spec fn has_every_candidate(setting: Setting, branches: [Branch]) -> Bool {
  every namespace: Text {
    if setting.could_use(namespace) {
      any branch in branches { branch.namespace == namespace }
    }
  }
}
