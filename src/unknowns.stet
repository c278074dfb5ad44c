// Finds the licenses that the table doesn't have. This is apart from the verdicts, so that one is
// reported even if it's in an alternative that isn't needed, or every candidate is blocked anyway.
import ./expression { License }
import ./policy { Policy }
import ./product { Id, Product }

pub data Unknown { component: Id, license: License }

pub fn find(product: Product, policy: Policy) -> List<Unknown> {
  claim every id, component in product.components {
    every license: License {
      if component.license is some(offer)
          and offer.mentions(license)
          and policy.terms(license) is none {
        result.has(Unknown { component: id, license })
      }
    }
  }

  claim every unknown in result {
    policy.terms(unknown.license) is none
      and unknown.component < product.components.size
      and product.components[unknown.component].license is some(offer)
      and offer.mentions(unknown.license)
  }

  var found = List<Unknown>()
  for id, component in product.components {
    offer = component.license else continue
    for license in offer.licenses() {
      if policy.terms(license) is none { found.push(Unknown { component: id, license }) }
    }
  }

  found
}
