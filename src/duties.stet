// Gathers what the owners still have to do under a candidate that works.
import ./expression { License }
import ./policy { Obligation, Policy }
import ./product { Id }
import ./routes { Routes, is_cut_off }
import ./verdicts { Choice }

// Each obligation that reaches the product, with the components that it comes from.
pub type Duties = Map<Obligation, Set<Id>>

pub fn gather(routes: Routes, policy: Policy, choices: [Choice]) -> Duties {
  claim are_duties_of(routes, policy, choices, result)

  var duties = Duties()
  for choice in choices { add_choice(edit duties, routes, policy, choice) }

  duties
}

fn add_choice(edit duties: Duties, routes: Routes, policy: Policy, choice: Choice) {
  claim if has_sources(old duties) { has_sources(duties) }
  claim every obligation: Obligation {
    every id: Id {
      lists(duties, obligation, id)
        == (lists(old duties, obligation, id)
          or (id == choice.component and is_owed(routes, policy, choice.taken, obligation, id)))
    }
  }

  for license in choice.taken {
    terms = policy.terms(license) else panic("only a known license is taken")
    add_imposed(edit duties, routes, terms.imposes, choice.component)
  }
}

fn add_imposed(edit duties: Duties, routes: Routes, imposed: [Obligation], source: Id) {
  claim if has_sources(old duties) { has_sources(duties) }
  claim every obligation: Obligation {
    every id: Id {
      lists(duties, obligation, id)
        == (lists(old duties, obligation, id)
          or (id == source
            and imposed.has(obligation)
            and not is_cut_off(routes.product, obligation.passage, id)))
    }
  }

  for obligation in imposed {
    if routes.reaches(obligation.passage, source) {
      duties.get_or_insert(obligation, Set()).add(source)
    }
  }
}

// ## What the list promises

// Nothing that's owed is left out, and nothing is listed that isn't owed.
pub spec fn are_duties_of(
  routes: Routes,
  policy: Policy,
  choices: [Choice],
  duties: Duties,
) -> Bool {
  has_sources(duties) and every obligation: Obligation {
    every id: Id {
      lists(duties, obligation, id) == any choice in choices {
        choice.component == id and is_owed(routes, policy, choice.taken, obligation, id)
      }
    }
  }
}

spec fn has_sources(duties: Duties) -> Bool {
  every _, sources in duties { not sources.is_empty() }
}

spec fn lists(duties: Duties, obligation: Obligation, id: Id) -> Bool {
  duties.get(obligation) is some(sources) and sources.has(id)
}

// One of these licenses imposes the obligation, and some chain carries it up from the component.
spec fn is_owed(
  routes: Routes,
  policy: Policy,
  taken: [License],
  obligation: Obligation,
  id: Id,
) -> Bool {
  not is_cut_off(routes.product, obligation.passage, id) and any license in taken {
    policy.terms(license) is some(terms) and terms.imposes.has(obligation)
  }
}
