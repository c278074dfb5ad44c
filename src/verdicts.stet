// Decides whether a product can be released under a candidate license.
import ./alternatives { are_unavoidable, avoid, is_pick }
import ./clashes { Conflicts, blocks, is_clear }
import ./expression { Expression, License }
import ./policy { Obligation, Policy }
import ./product { Id, Inclusion, Product }
import ./routes { Routes, is_chain, is_shortest }

pub type Verdict =
  | works(List<Choice>)
  | blocked(List<Blocker>)
  | undecided(List<Id>)  // Nothing is known to block it, but these need an unknown license.
  | unassessed           // The table doesn't say what the candidate conflicts with.

// The licenses to take a component under.
pub data Choice { component: Id, taken: List<License> }

pub data Blocker { component: Id, clashes: List<Clash> }

// A license imposes an obligation that conflicts with the candidate, and a chain carries it up.
pub data Clash { license: License, obligation: Obligation, chain: List<Inclusion> }

pub fn judge(routes: Routes, policy: Policy, preferred: [License], candidate: Str) -> Verdict {
  claim is_verdict_on(routes, policy, preferred, candidate, result)

  conflicts = Conflicts.of(policy, candidate) else return :unassessed
  Judge { routes, conflicts, preferred }.verdict()
}

// Rules on each component of one product, for one candidate.
type Judge { routes: read Routes, conflicts: Conflicts, preferred: [License] }

// What one component means for the verdict.
type Ruling = fits(taken: List<License>) | needs_unknown | blocks(List<Clash>)

fn Judge.verdict(self) -> Verdict {
  claim @is_right(result)

  var choices = List<Choice>(), blockers = List<Blocker>(), doubts = List<Id>()
  for id, component in @routes.product.components {
    // Each list only has components that belong there.
    invariant (every doubt in doubts { @is_in_doubt(doubt) })
      and (every blocker in blockers { @is_to_blame(blocker) })
      and every choice in choices { choice.component < id and @is_safe(choice) }

    // Each component so far is in a list.
    invariant every done in 0..id {
      @offer(done) is none
        or choices.any(choice => choice.component == done)
        or blockers.any(blocker => blocker.component == done)
        or doubts.has(done)
    }

    offer = component.license else continue
    match @rule_on(id, offer) {
      :fits(taken) => choices.push(Choice { component: id, taken })
      :needs_unknown => doubts.push(id)
      :blocks(clashes) => blockers.push(Blocker { component: id, clashes })
    }
  }

  if not blockers.is_empty() { return :blocked(blockers) }
  if not doubts.is_empty() { return :undecided(doubts) }
  :works(choices)
}

fn Judge.rule_on(self, id: Id, offer: Expression) -> Ruling {
  proved require @offer(id) == offer
  claim match result {
    :fits(taken) => @is_safe(Choice { component: id, taken })
    :needs_unknown => @is_in_doubt(id)
    :blocks(clashes) => @is_to_blame(Blocker { component: id, clashes })
  }

  if avoid(offer, license => @has_clash(id, license)) is :impossible(obstacles) {
    return :blocks(@find_clashes(id, Set.of(obstacles).keys()))
  }

  match avoid(offer, license => @is_barred(id, license), @preferred) {
    :possible(taken) => :fits(taken)
    :impossible(_) => :needs_unknown
  }
}

// Such a license is never taken, even if it's preferred.
fn Judge.is_barred(self, id: Id, license: Str) -> Bool {
  @conflicts.policy.terms(license) is none or @has_clash(id, license)
}

fn Judge.has_clash(self, id: Id, license: Str) -> Bool {
  require id < @routes.product.components.size
  claim never panics
  claim result == not @is_clear(id, license)

  @conflicts.has_clash(license, passage => @routes.reaches(passage, id))
}

fn Judge.find_clashes(self, id: Id, obstacles: [License]) -> List<Clash> {
  require id < @routes.product.components.size
  claim every clash in result { obstacles.has(clash.license) and @is_real(id, clash) }
  claim every license in obstacles {
    if @has_clash(id, license) { result.any(clash => clash.license == license) }
  }

  var found = List<Clash>()
  for license in obstacles {
    conflicting = @conflicts.imposed_by(license)
    for position, obligation in conflicting {
      invariant if conflicting[..position].any(each => @routes.reaches(each.passage, id)) {
        found.any(clash => clash.license == license)
      }

      if @routes.reaches(obligation.passage, id) {
        found.push(Clash { license, obligation, chain: @routes.chain(obligation.passage, id) })
      }
    }
  }

  found
}

// ## What each verdict promises

pub spec fn is_verdict_on(
  routes: Routes,
  policy: Policy,
  preferred: [License],
  candidate: Str,
  verdict: Verdict,
) -> Bool {
  if policy.terms(candidate) is some(terms) and terms.conflicts is some(names) {
    Judge { routes, conflicts: Conflicts { policy, names }, preferred }.is_right(verdict)
  } else {
    verdict is :unassessed
  }
}

spec fn Judge.is_right(self, verdict: Verdict) -> Bool {
  match verdict {
    :works(choices) => (every choice in choices { @is_safe(choice) })
      and has_no_repeats(choices)
      and every id in 0..@routes.product.components.size {
        @offer(id) is none or choices.any(choice => choice.component == id)
      }
    :blocked(blockers) => not blockers.is_empty()
      and (every blocker in blockers { @is_to_blame(blocker) })
      and every id in 0..@routes.product.components.size {
        @has_way_out(id) or blockers.any(blocker => blocker.component == id)
      }
    :undecided(doubts) => not doubts.is_empty()
      and (every doubt in doubts { @is_in_doubt(doubt) })
      and every id in 0..@routes.product.components.size { @has_way_out(id) }
    :unassessed => false
  }
}

// No component has two choices, even if several others include it.
spec fn has_no_repeats(choices: [Choice]) -> Bool {
  every at, choice in choices {
    every earlier in choices[..at] { earlier.component != choice.component }
  }
}

spec fn Judge.offer(self, id: Int) -> Expression? {
  if 0 <= id < @routes.product.components.size {
    @routes.product.components[id].license
  } else {
    none
  }
}

spec fn Judge.is_clear(self, id: Int, license: Str) -> Bool {
  is_clear(@routes.product, @conflicts, id, license)
}

// The chosen licenses are one of the component's own alternatives, and each is known and clear. A
// preferred license is only passed over for an earlier one, or if it isn't known and clear.
spec fn Judge.is_safe(self, choice: Choice) -> Bool {
  @offer(choice.component) is some(offer)
    and is_pick(
      choice.taken,
      offer,
      license => not @is_usable(choice.component, license),
      @preferred,
    )
}

spec fn Judge.is_usable(self, id: Int, license: Str) -> Bool {
  @conflicts.policy.terms(license) is not none and @is_clear(id, license)
}

// The table says that the license imposes the obligation and that the candidate conflicts with it,
// and the chain is a shortest one of declared inclusions that the obligation passes through.
spec fn Judge.is_real(self, id: Int, clash: Clash) -> Bool {
  @conflicts.policy.terms(clash.license) is some(terms)
    and terms.imposes.has(clash.obligation)
    and @conflicts.names.has(clash.obligation.name)
    and is_chain(@routes.product, clash.obligation.passage, clash.chain, id)
    and is_shortest(@routes.product, clash.obligation.passage, clash.chain, id)
}

// The clashes are real and are the component's own, and every alternative runs into one of them.
spec fn Judge.is_to_blame(self, blocker: Blocker) -> Bool {
  @offer(blocker.component) is some(offer)
    and are_unavoidable(blocker.clashes.map(clash => clash.license), offer)
    and every clash in blocker.clashes {
      offer.mentions(clash.license) and @is_real(blocker.component, clash)
    }
}

spec fn Judge.has_way_out(self, id: Int) -> Bool { not blocks(@routes.product, @conflicts, id) }

// The component has a way out, but every alternative has a clash or an unknown license.
spec fn Judge.is_in_doubt(self, id: Int) -> Bool {
  @has_way_out(id) and @offer(id) is some(offer) and any obstacles: List<License> {
    are_unavoidable(obstacles, offer) and every license in obstacles { not @is_usable(id, license) }
  }
}

// Where no component blocks a candidate that the table assesses, it works or is undecided.
pub proof fn is_blocked_only_by_a_blocker(
  routes: Routes,
  policy: Policy,
  preferred: [License],
  candidate: Str,
  verdict: Verdict,
) {
  require is_verdict_on(routes, policy, preferred, candidate, verdict)
  claim if policy.terms(candidate) is some(terms) and terms.conflicts is some(names) {
    (verdict is :works(_) | :undecided(_))
      or any id: Id { blocks(routes.product, Conflicts { policy, names }, id) }
  }

  if verdict is :blocked([first, ..])
      and routes.product.components[first.component].license is some(offer) {
    alternatives.must_overlap(first.clashes.map(clash => clash.license), offer)
  }
}
