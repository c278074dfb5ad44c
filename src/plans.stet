// Plans the changes to the product's own inclusions that unblock a candidate.
import ./findings { Finding }
import ./policy { Policy }
import ./product { Id, Inclusion, Product }
import ./routes { Passage, Routes }
import ./trials { Case, Trial }

pub type Action = keep | link | drop

// What to do with one of the product's own inclusions.
pub data Step { inclusion: Inclusion, action: Action }

// A step that isn't a `keep`, with the components that would block if it alone were undone.
pub data Change { step: Step, because_of: List<Id> }

pub data Plan {
  changes: List<Change>,
  gone: List<Id>,    // The components that no chain leads to once the changes are made.
  promise: Finding,  // What the candidate gets then, without those components.
}

const any_kind = Passage { copied: true, linked: true, build_only: true }

// Returns none unless the candidate is blocked.
pub fn make(declared: Product, policy: Policy, finding: Finding) -> Plan? {
  if finding.verdict is not :blocked(_) { return none }
  terms = policy.terms(finding.candidate) else panic("an unknown candidate isn't blocked")
  conflicts = terms.conflicts else panic("a candidate with no 'conflicts' line isn't blocked")

  var trial = Trial(Case { declared, policy, conflicts })
  steps = decide(edit trial)
  changes = explain(edit trial, steps)

  var revised = declared, gone = List<Id>()
  revised.set_own(own_after(steps))
  for id, is_reached in routes.reached(revised, any_kind) {
    if not is_reached {
      revised.retire(id)
      gone.push(id)
    }
  }

  Plan { changes, gone, promise: findings.assess(Routes(revised), policy, finding.candidate) }
}

// Starts with none of the product's own inclusions, and puts them back one at a time.
fn decide(edit trial: Trial) -> List<Step> {
  claim identical(trial.case, old trial.case) and are_within(trial.case.declared, result)

  // The list has the copied ones, then the linked, then the build-only, each in the order written.
  declared = Set.of(trial.case.declared.own()).keys()
  var steps = declared.map(inclusion => Step { inclusion, action: :drop })
  for at, inclusion in declared {
    steps[at].action = :keep
    if trial.blocking_with(own_after(steps)).is_empty() { continue }

    if inclusion.how is :copied {
      steps[at].action = :link
      if trial.blocking_with(own_after(steps)).is_empty() { continue }
    }

    steps[at].action = :drop
  }

  steps
}

// A later step can add to what a change prevents, so this waits until they're all decided.
fn explain(edit trial: Trial, steps: [Step]) -> List<Change> {
  proved require are_within(trial.case.declared, steps)

  var changes = List<Change>()
  for at, step in steps {
    if step.action is :keep { continue }
    var undone = copy steps
    undone[at].action = :keep
    changes.push(Change { step, because_of: trial.blocking_with(own_after(undone)) })
  }

  changes
}

fn own_after(steps: [Step]) -> List<Inclusion> { steps.filter_map(step => step.outcome()) }

// The inclusion that the product is left with, if any.
fn Step.outcome(self) -> Inclusion? {
  match @action {
    :keep => @inclusion
    :link => Inclusion { how: :linked, child: @inclusion.child }
    :drop => none
  }
}

spec fn are_within(declared: Product, steps: [Step]) -> Bool {
  every step in steps { declared.own().has(step.inclusion) }
}
