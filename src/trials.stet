// Says which components would block a candidate if the product's own inclusions were different.
// A plan asks that hundreds of times, so this builds no chains, and skips whatever can't matter.
import ./alternatives { avoid }
import ./expression { Expression }
import ./policy { Policy }
import ./product { Id, Inclusion, Product }
import ./routes { Passage }

pub type Trial {
  pub readonly product: Product,
  pub readonly policy: read Policy,
  pub readonly conflicts: read Set<Text>,
  suspects: List<Id>,  // The components that would block if every obligation reached the product.
  passages: Set<Passage>,  // How the conflicting obligations of those components pass.
}

pub fn Trial.new(take product: Product, policy: Policy, conflicts: Set<Text>) -> Trial {
  var suspects = List<Id>(), passages = Set<Passage>()
  for id, component in product.components {
    offer = component.license else continue
    if must_clash(offer, policy, conflicts, _ => true) {
      suspects.push(id)
      passages.add_all(passages_in(offer, policy, conflicts))
    }
  }

  Trial { product, policy, conflicts, suspects, passages }
}

// Gives the product these as its own inclusions, and returns what blocks then, in the list's order.
pub fn Trial.blocking_with(edit self, take own: List<Inclusion>) -> List<Id> {
  @product.set_own(own)
  var reached = Map<Passage, List<Bool>>()
  for passage in @passages { reached[passage] = routes.reached(@product, passage) }

  var blocking = List<Id>()
  for id in @suspects {
    offer = @product.components[id].license else panic("a suspect has a license")
    if must_clash(offer, @policy, @conflicts, passage => reached[passage][id]) { blocking.push(id) }
  }

  blocking
}

// Whether every alternative has a conflicting obligation that reaches the product.
fn must_clash(
  offer: Expression,
  policy: Policy,
  conflicts: Set<Text>,
  reaches: pure fn(Passage) -> Bool,
) -> Bool {
  avoid(
    offer,
    license => policy.terms(license) is some(terms)
      and terms.imposes.any(each => conflicts.has(each.name) and reaches(each.passage)),
  ) is :impossible(_)
}

fn passages_in(offer: Expression, policy: Policy, conflicts: Set<Text>) -> Set<Passage> {
  var passages = Set<Passage>()
  for license in offer.licenses() {
    terms = policy.terms(license) else continue
    for obligation in terms.imposes {
      if conflicts.has(obligation.name) { passages.add(obligation.passage) }
    }
  }

  passages
}
