// Plans the changes to the product's own inclusions that unblock a candidate.
import ./clashes { Conflicts, blocks }
import ./expression { License }
import ./findings { Finding, can_be_met, is_right }
import ./policy { Policy }
import ./product { Id, Inclusion, Product, is_in_order, root }
import ./routes { Passage, Routes, is_cut_off }
import ./trials { Baseline, Trial }
import ./verdicts

pub type Action = keep | link | drop

// What to do with one of the product's own inclusions.
pub data Step { inclusion: Inclusion, action: Action }

// A step that isn't a `keep`, with the components that would block if it alone were undone.
pub data Change { step: Step, because_of: List<Id> }

pub data Plan {
  changes: List<Change>,
  gone: List<Id>,    // The components that no chain leads to once the changes are made.
  promise: Finding,  // What the candidate gets then, without those components.
}

const any_kind = Passage { copied: true, linked: true, build_only: true }

// Returns none unless the candidate is blocked.
pub fn make(declared: Product, policy: Policy, preferred: [License], finding: Finding) -> Plan? {
  claim (result is not none) == (finding.verdict is :blocked(_))
  claim if result is some(plan) {
    is_plan_for(declared, policy, preferred, finding.candidate, plan)
  }

  if finding.verdict is not :blocked(_) { return none }
  conflicts = Conflicts.of(policy, finding.candidate)
    else panic("only a candidate that the table assesses is blocked")

  baseline = Baseline { declared, conflicts }
  var trial = Trial(baseline)
  steps = decide(edit trial)
  changes = list_changes(edit trial, steps)
  own = own_after(steps)
  (revised, gone) = revise(declared, own)
  after = Routes(revised)
  promise = findings.assess(after, policy, preferred, finding.candidate)

  // The revised product is a part of the one that the steps leave, so nothing blocks it either.
  prove baseline.has_part(own, after.product)
  prove every id: Id { not blocks(after.product, conflicts, id) }
  proof verdicts.is_blocked_only_by_a_blocker(
    after, policy, preferred, finding.candidate, promise.verdict,
  )
  Plan { changes, gone, promise }
}

// Starts with none of the product's own inclusions, and puts them back one at a time.
fn decide(edit trial: Trial) -> List<Step> {
  claim identical(trial.baseline, old trial.baseline)
  claim are_steps_of(trial.baseline.declared, result) and not is_blocked(trial.baseline, result)
  claim every at in 0..result.size { is_needed(trial.baseline, result, at) }

  // The list has the copied ones, then the linked, then the build-only, each in the order written.
  declared = Set.of(trial.baseline.declared.own()).keys()
  var steps = declared.map(inclusion => Step { inclusion, action: :drop })
  if is_blocked_after(edit trial, steps) { panic("nothing blocks a product that includes nothing") }

  spec baseline = trial.baseline
  for at in 0..declared.size {
    invariant identical(trial.baseline, baseline)
    invariant steps.size == declared.size
      and every i, step in steps { step.inclusion == declared[i] }
    invariant every i in at..steps.size { steps[i].action is :drop }
    invariant are_steps_of(baseline.declared, steps) and not is_blocked(baseline, steps)
    invariant every done in 0..at { is_needed(baseline, steps, done) }

    spec before = steps
    steps[at].action = choose(edit trial, steps, at)
    prove every done in 0..at { is_needed(baseline, steps, done) } by {
      stays_needed(baseline, before, at, steps[at].action, done)
    }
  }

  steps
}

// Decides whether one inclusion can come back, and how.
fn choose(edit trial: Trial, steps: [Step], at: Size) -> Action {
  proved require at < steps.size and are_within(trial.baseline.declared, steps)
  claim identical(trial.baseline, old trial.baseline)
  claim result is :drop or not is_blocked(trial.baseline, with_action(steps, at, result))
  claim is_needed(trial.baseline, with_action(steps, at, result), at)
  claim if result is :link { steps[at].inclusion.how is :copied }

  var tried = copy steps
  tried[at].action = :keep
  if not is_blocked_after(edit trial, tried) { return :keep }
  if steps[at].inclusion.how is not :copied { return :drop }

  tried[at].action = :link
  if is_blocked_after(edit trial, tried) { :drop } else { :link }
}

fn is_blocked_after(edit trial: Trial, steps: [Step]) -> Bool {
  proved require are_within(trial.baseline.declared, steps)
  claim identical(trial.baseline, old trial.baseline)
    and result == is_blocked(trial.baseline, steps)

  not trial.blocking_with(own_after(steps)).is_empty()
}

// A later step can add to what a change prevents, so this waits until they're all decided.
fn list_changes(edit trial: Trial, steps: [Step]) -> List<Change> {
  proved require are_within(trial.baseline.declared, steps)
  proved require every at in 0..steps.size { is_needed(trial.baseline, steps, at) }
  claim are_changes_of(old trial.baseline, steps, result)

  spec baseline = trial.baseline
  var changes = List<Change>()
  for at, step in steps {
    invariant changes.map(each => each.step) == steps[..at].filter(each => each.action is not :keep)
    invariant every change in changes { is_explained(baseline, steps, change) }

    if step.action is :keep { continue }
    var undone = copy steps
    undone[at].action = :keep
    changes.push(Change { step, because_of: trial.blocking_with(own_after(undone)) })
  }

  changes
}

// Returns the product with these as its own inclusions, and the components that are gone from it.
fn revise(declared: Product, own: [Inclusion]) -> (Product, List<Id>) {
  proved require declared.can_include(own)
  claim is_revision(declared, own, result.1, result.0)

  var revised = declared, gone = List<Id>()
  revised.set_own(own)
  reached = routes.reached(revised, any_kind)
  for id, is_reached in reached {
    invariant is_in_order(gone)
      and every each: Id { gone.has(each) == (each < id and not reached[each]) }

    if not is_reached {
      revised.retire(id)
      gone.push(id)
    }
  }

  (revised, gone)
}

fn own_after(steps: [Step]) -> List<Inclusion> {
  claim result == left_by(steps)

  steps.filter_map(step => step.outcome())
}

// The inclusion that the product is left with, if any.
fn Step.outcome(self) -> Inclusion? {
  claim match @action {
    :keep => result == @inclusion
    :link => result is some(left) and left.how is :linked and left.child == @inclusion.child
    :drop => result is none
  }

  match @action {
    :keep => @inclusion
    :link => Inclusion { how: :linked, child: @inclusion.child }
    :drop => none
  }
}

// ## What a plan promises

pub spec fn is_plan_for(
  declared: Product,
  policy: Policy,
  preferred: [License],
  candidate: Str,
  plan: Plan,
) -> Bool {
  terms = policy.terms(candidate) else return false
  names = terms.conflicts else return false
  baseline = Baseline { declared, conflicts: Conflicts { policy, names } }
  plan.promise.candidate == candidate and any steps: List<Step> {
    are_steps_of(declared, steps)
      and (every at in 0..steps.size { is_needed(baseline, steps, at) })
      and are_changes_of(baseline, steps, plan.changes)
      and any after: Routes {
        keeps_promise(baseline, preferred, steps, plan.gone, after, plan.promise)
      }
  }
}

// Each of the product's own inclusions has one step, and only a copied one is changed to linked.
spec fn are_steps_of(declared: Product, steps: [Step]) -> Bool {
  are_within(declared, steps)
    and (every inclusion in declared.own() {
      any step in steps { step.inclusion == inclusion }
    })
    and every at, step in steps {
      (if step.action is :link { step.inclusion.how is :copied })
        and every earlier in 0..at { steps[earlier].inclusion != step.inclusion }
    }
}

spec fn are_within(declared: Product, steps: [Step]) -> Bool {
  every step in steps { declared.own().has(step.inclusion) }
}

// The product's own inclusions, once these steps are taken.
spec fn left_by(steps: [Step]) -> [Inclusion] { steps.filter_map(step => step.outcome()) }

spec fn with_action(steps: [Step], at: Int, action: Action) -> [Step] {
  if 0 <= at < steps.size { steps.with_item_at(at, Step { ..steps[at], action }) } else { steps }
}

spec fn is_blocked(baseline: Baseline, steps: [Step]) -> Bool {
  any id: Id { baseline.would_block(left_by(steps), id) }
}

// With the other steps taken, no milder action would do for this one.
spec fn is_needed(baseline: Baseline, steps: [Step], at: Int) -> Bool {
  step = steps.get(at) else return false
  (step.action is :keep or is_blocked(baseline, with_action(steps, at, :keep)))
    and if step.action is :drop and step.inclusion.how is :copied {
      is_blocked(baseline, with_action(steps, at, :link))
    }
}

spec fn are_changes_of(baseline: Baseline, steps: [Step], changes: [Change]) -> Bool {
  changes.map(each => each.step) == steps.filter(each => each.action is not :keep)
    and every change in changes { is_explained(baseline, steps, change) }
}

// Its reasons are exactly what would block if it alone were undone, and there's at least one.
spec fn is_explained(baseline: Baseline, steps: [Step], change: Change) -> Bool {
  not change.because_of.is_empty() and any at in 0..steps.size {
    steps[at] == change.step
      and baseline.are_blocking(left_by(with_action(steps, at, :keep)), change.because_of)
  }
}

// The promise is the finding on the product after the steps, and nothing blocks that product.
spec fn keeps_promise(
  baseline: Baseline,
  preferred: [License],
  steps: [Step],
  gone: [Id],
  after: Routes,
  promise: Finding,
) -> Bool {
  is_revision(baseline.declared, left_by(steps), gone, after.product)
    and is_right(after, baseline.conflicts.policy, preferred, promise)
    and can_be_met(baseline.conflicts.policy, promise)
    and promise.verdict is :works(_) | :undecided(_)
}

// The product's own inclusions are replaced, and exactly what no chain then leads to is gone. The
// Passage is spelled out, so that a slip in `any_kind` can't change the claim too.
spec fn is_revision(declared: Product, own: [Inclusion], gone: [Id], revised: Product) -> Bool {
  revised.components.size == declared.components.size
    and is_in_order(gone)
    and (every id in gone { id < revised.components.size })
    and every id, component in revised.components {
      gone.has(id)
          == is_cut_off(revised, Passage { copied: true, linked: true, build_only: true }, id)
        and component.license == (if gone.has(id) { none } else { declared.components[id].license })
        and component.includes == if id == root { own } else { declared.components[id].includes }
    }
}

// Putting a dropped inclusion back never makes an earlier change needless.
proof fn stays_needed(baseline: Baseline, steps: [Step], at: Int, action: Action, done: Int) {
  require 0 <= done < at < steps.size, steps[at].action is :drop, is_needed(baseline, steps, done)
  claim is_needed(baseline, with_action(steps, at, action), done)

  stays_blocked(
    baseline,
    with_action(steps, done, :keep),
    with_action(with_action(steps, at, action), done, :keep),
  )

  // Nor does it let a link stand in for an earlier drop.
  stays_blocked(
    baseline,
    with_action(steps, done, :link),
    with_action(with_action(steps, at, action), done, :link),
  )
}

proof fn stays_blocked(baseline: Baseline, fewer: [Step], more: [Step]) {
  require fewer.size == more.size,
    every at, step in fewer { step.action is :drop or step == more[at] }
  claim if is_blocked(baseline, fewer) { is_blocked(baseline, more) }

  prove every inclusion in left_by(fewer) { left_by(more).has(inclusion) }
}
