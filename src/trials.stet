// Says which components would block a candidate if the product's own inclusions were different.
// A plan asks that hundreds of times, so this builds no chains, and skips whatever can't matter.
import ./alternatives { avoid, must_overlap, suffice }
import ./clashes { Conflicts, blocks }
import ./expression { Expression, License }
import ./product { Id, Inclusion, Product, is_in_order, root }
import ./routes { Passage, is_chain, is_cut_off }

// What each trial starts from: the product as it's declared, and the candidate's conflicts.
pub data Baseline { declared: read Product, conflicts: Conflicts }

pub type Trial {
  pub readonly baseline: Baseline,
  draft: Product,          // The product with the own inclusions that were tried last.
  suspects: List<Id>,      // Those that would block if every obligation reached the product.
  passages: Set<Passage>,  // How the suspects' conflicting obligations pass.
}
  claim @draft.differs_only_in_own(@baseline.declared)
  claim is_in_order(@suspects) and every id in @suspects { id < @draft.components.size }
  claim every id: Id { @baseline.accounts_for(id, @suspects, @passages) }

// For each Passage, whether a chain leads to each component.
type Reached = Map<Passage, List<Bool>>

pub fn Trial.new(baseline: Baseline) -> Trial {
  claim identical(result.baseline, baseline)

  var suspects = List<Id>(), passages = Set<Passage>()
  for id, component in baseline.declared.components {
    invariant is_in_order(suspects) and every suspect in suspects { suspect < id }
    invariant every done in 0..id { baseline.accounts_for(done, suspects, passages) }

    offer = component.license else continue
    if baseline.is_suspect(offer) {
      suspects.push(id)
      passages.add_all(baseline.passages_in(offer))
    }
  }

  Trial { baseline, draft: baseline.declared, suspects, passages }
}

// Returns what would block if these were the product's own inclusions.
pub fn Trial.blocking_with(edit self, own: [Inclusion]) -> List<Id> {
  proved require @baseline.declared.can_include(own)
  claim identical(@baseline, old @baseline)
  claim @baseline.are_blocking(own, result)

  @draft.set_own(own)
  blocking = @baseline.find_blocking(@draft, @suspects, @passages)
  prove every id: Id { blocking.has(id) == @baseline.would_block(own, id) } by {
    draft_decides(@baseline, @draft, id)
  }

  blocking
}

fn Baseline.find_blocking(
  self,
  draft: Product,
  suspects: [Id],
  passages: Set<Passage>,
) -> List<Id> {
  proved require is_in_order(suspects) and every id in suspects { id < draft.components.size }
  proved require draft.differs_only_in_own(@declared)
  proved require every id: Id { @accounts_for(id, suspects, passages) }
  claim is_in_order(result)
  claim every id: Id { result.has(id) == blocks(draft, @conflicts, id) }

  var reached = Reached()
  for passage in passages {
    invariant is_search_of(draft, reached)

    reached[passage] = routes.reached(draft, passage)
  }

  var blocking = List<Id>()
  for at, id in suspects {
    invariant every found in blocking {
      suspects[..at].has(found) and blocks(draft, @conflicts, found)
    }

    invariant every done in suspects[..at] {
      if blocks(draft, @conflicts, done) { blocking.has(done) }
    }

    offer = draft.components[id].license else panic("a suspect has a license")
    if @is_blocked_by(draft, reached, id, offer) { blocking.push(id) }
  }

  blocking
}

fn Baseline.is_blocked_by(
  self,
  draft: Product,
  reached: Reached,
  id: Id,
  offer: Expression,
) -> Bool {
  proved require id < draft.components.size and draft.components[id].license == offer
  proved require is_search_of(draft, reached)
  proved require any passages: Set<Passage> {
    @covers(offer, passages) and every passage in passages { reached.has(passage) }
  }

  claim result == blocks(draft, @conflicts, id)

  attempt = avoid(offer, license => {
    @conflicts.has_clash(license, passage => leads_to(reached, passage, id))
  })

  :impossible(obstacles) = attempt else return false
  proof must_overlap(obstacles, offer)
  true
}

// `reached` has every Passage that a suspect needs, as the claims of `is_blocked_by` prove.
fn leads_to(reached: Reached, passage: Passage, id: Id) -> Bool {
  reached.get(passage) is some(marks) and marks.get(id) == true
}

fn Baseline.is_suspect(self, offer: Expression) -> Bool {
  claim result or @is_harmless(offer)

  avoid(offer, license => @conflicts.has_clash(license, _ => true)) is :impossible(_)
}

fn Baseline.passages_in(self, offer: Expression) -> Set<Passage> {
  claim @covers(offer, result)

  var passages = Set<Passage>()
  licenses = offer.licenses().keys()
  for at, license in licenses {
    invariant every done in licenses[..at] { @covers_license(done, passages) }

    for obligation in @conflicts.imposed_by(license) { passages.add(obligation.passage) }
  }

  passages
}

// ## What a trial promises

// These are exactly the components that would block, in the order of the list.
pub spec fn Baseline.are_blocking(self, own: [Inclusion], ids: [Id]) -> Bool {
  is_in_order(ids) and every id: Id { ids.has(id) == @would_block(own, id) }
}

// The component blocks the product that has these as its own inclusions, or some part of that
// product. Those come to the same, as `draft_decides` proves.
pub spec fn Baseline.would_block(self, own: [Inclusion], id: Int) -> Bool {
  any part: Product { @has_part(own, part) and blocks(part, @conflicts, id) }
}

// The part has no license or inclusion that the product wouldn't have with these as its own.
pub spec fn Baseline.has_part(self, own: [Inclusion], part: Product) -> Bool {
  part.components.size == @declared.components.size and every id, component in part.components {
    (component.license is none or component.license == @declared.components[id].license)
      and every inclusion in component.includes {
        if id == root {
          own.has(inclusion)
        } else {
          @declared.components[id].includes.has(inclusion)
        }
      }
  }
}

// Some alternative has no conflicting obligation at all, so it doesn't matter what leads to it.
spec fn Baseline.is_harmless(self, offer: Expression) -> Bool {
  any taken: List<License> {
    suffice(taken, offer) and every license in taken { @covers_license(license, Set()) }
  }
}

// Every conflicting obligation of the expression's licenses has a Passage that's searched.
spec fn Baseline.covers(self, offer: Expression, passages: Set<Passage>) -> Bool {
  every license: License {
    if offer.mentions(license) { @covers_license(license, passages) }
  }
}

spec fn Baseline.covers_license(self, license: Str, passages: Set<Passage>) -> Bool {
  terms = @conflicts.policy.terms(license) else return true
  every each in terms.imposes {
    if @conflicts.names.has(each.name) { passages.has(each.passage) }
  }
}

// The component is a suspect whose Passages are all searched, or else it can never block.
spec fn Baseline.accounts_for(self, id: Id, suspects: [Id], passages: Set<Passage>) -> Bool {
  if id < @declared.components.size and @declared.components[id].license is some(offer) {
    if suspects.has(id) { @covers(offer, passages) } else { @is_harmless(offer) }
  } else {
    true
  }
}

spec fn is_search_of(product: Product, reached: Reached) -> Bool {
  every passage, marks in reached {
    marks.size == product.components.size
      and every id, is_reached in marks { is_reached == not is_cut_off(product, passage, id) }
  }
}

// More inclusions only make more chains, so whatever blocks a part blocks the whole.
proof fn draft_decides(baseline: Baseline, draft: Product, id: Id) {
  require draft.differs_only_in_own(baseline.declared)
  claim baseline.would_block(draft.own(), id) == blocks(draft, baseline.conflicts, id)

  prove every part: Product {
    if baseline.has_part(draft.own(), part) and blocks(part, baseline.conflicts, id) {
      blocks(draft, baseline.conflicts, id)
    }
  } by {
    blocks_the_whole(baseline, draft, part, id)
  }
}

proof fn blocks_the_whole(baseline: Baseline, draft: Product, part: Product, id: Id) {
  require draft.differs_only_in_own(baseline.declared), baseline.has_part(draft.own(), part)
  require blocks(part, baseline.conflicts, id)
  claim blocks(draft, baseline.conflicts, id)

  prove every passage: Passage {
    every chain: List<Inclusion> {
      if is_chain(part, passage, chain, id) { is_chain(draft, passage, chain, id) }
    }
  }
}
