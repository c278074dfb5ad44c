// Says when a license clashes with a candidate: it imposes an obligation that the candidate
// conflicts with, and some chain carries that up to the product. Verdicts and plans both use this.
import ./alternatives { suffice }
import ./expression { License }
import ./policy { Obligation, Policy }
import ./product { Product }
import ./routes { Passage, is_cut_off }

// The names of the obligations that a candidate conflicts with, and the table that they come from.
pub data Conflicts { policy: read Policy, names: read Set<Text> }

// Returns none if the table doesn't have the candidate, or has no `conflicts` line for it.
pub fn Conflicts.of(policy: Policy, candidate: Str) -> Conflicts? {
  terms = try policy.terms(candidate)
  names = try terms.conflicts
  Conflicts { policy, names }
}

// Returns the license's obligations that the candidate conflicts with, whether or not they reach
// the product. An unknown license has none.
pub fn Conflicts.imposed_by(self, license: Str) -> List<Obligation> {
  terms = @policy.terms(license) else return []
  terms.imposes.filter(each => @includes(each))
}

// Whether any of those is carried up. It builds no list, since a plan asks millions of times.
pub fn Conflicts.has_clash(self, license: Str, is_carried: pure fn(Passage) -> Bool) -> Bool {
  terms = @policy.terms(license) else return false
  terms.imposes.any(each => @includes(each) and is_carried(each.passage))
}

fn Conflicts.includes(self, obligation: Obligation) -> Bool { @names.has(obligation.name) }

// ## What the claims mean by a clash
// These call none of the code above, so that a slip there can't change them too.

// No chain carries up a conflicting obligation that the table gives this license.
pub spec fn is_clear(product: Product, conflicts: Conflicts, id: Int, license: Str) -> Bool {
  if conflicts.policy.terms(license) is some(terms) {
    every obligation in terms.imposes {
      if conflicts.names.has(obligation.name) { is_cut_off(product, obligation.passage, id) }
    }
  } else {
    true
  }
}

// The component has no alternative without a clash, not even one with an unknown license.
pub spec fn blocks(product: Product, conflicts: Conflicts, id: Int) -> Bool {
  0 <= id < product.components.size
    and product.components[id].license is some(offer)
    and not any taken: List<License> {
      suffice(taken, offer) and every license in taken { is_clear(product, conflicts, id, license) }
    }
}
