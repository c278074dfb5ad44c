// Gathers what the owners still have to do under a candidate that works.
import ./policy { Obligation, Policy }
import ./product { Id }
import ./routes { Routes }
import ./verdicts { Choice }

// Returns each obligation that reaches the product, with the components that it comes from.
pub fn gather(routes: Routes, policy: Policy, choices: [Choice]) -> Map<Obligation, Set<Id>> {
  var sources = Map<Obligation, Set<Id>>()
  for choice in choices {
    for license in choice.taken {
      terms = policy.terms(license) else panic("only a known license is taken")
      for obligation in terms.imposes {
        if routes.reaches(obligation.passage, choice.component) {
          sources.get_or_insert(obligation, Set()).add(choice.component)
        }
      }
    }
  }

  sources
}
