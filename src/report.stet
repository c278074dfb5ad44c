// A report has every candidate judged, with a plan for each blocked one if plans are wanted. The
// proofs stop there, and wording.stet puts the results into words.
part wording

import ./duties { Duties }
import ./expression { License }
import ./findings { Finding, assess, can_be_met, is_right }
import ./plans { Change, Plan, is_plan_for }
import ./policy { Policy }
import ./product { Id, Inclusion, root }
import ./routes { Routes }
import ./unknowns
import ./verdicts { Blocker, Choice }

pub type Report {
  pub readonly routes: Routes,
  pub readonly policy: Policy,
  pub readonly preferred: List<License>,
  pub readonly findings: List<Finding>,
  pub readonly plans: List<Plan?>,  // There's a place for each finding.
}
  claim every finding in @findings { is_right(@routes, @policy, @preferred, finding) }
  // Whoever meets the obligations that are listed never has to break their own license.
  claim every finding in @findings { can_be_met(@policy, finding) }
  claim @plans.size == @findings.size and every at, finding in @findings {
    if @plans[at] is some(plan) {
      is_plan_for(@routes.product, @policy, @preferred, finding.candidate, plan)
    }
  }

pub fn Report.new(
  take routes: Routes,
  take policy: Policy,
  preferred: [License],
  candidates: [License],
  wants_plans: Bool = false,
) -> Report {
  claim identical(result.routes, old routes) and identical(result.policy, old policy)
  claim result.preferred == preferred
  claim result.findings.map(finding => finding.candidate) == candidates
  claim result.has_plans(wants_plans)

  findings = candidates.map(candidate => assess(routes, policy, preferred, candidate))
  made = findings.map(finding => if wants_plans {
    plans.make(routes.product, policy, preferred, finding)
  } else {
    none
  })

  Report { routes, policy, preferred, findings, plans: made }
}

// If plans are wanted, exactly the blocked candidates have one. Otherwise none has.
pub spec fn Report.has_plans(self, are_wanted: Bool) -> Bool {
  every at, finding in @findings {
    (@plans[at] is not none) == (are_wanted and finding.verdict is :blocked(_))
  }
}

pub spec fn Report.has_one_that_works(self) -> Bool {
  any finding in @findings { finding.verdict is :works(_) }
}

pub fn Report.any_works(self) -> Bool {
  claim result == @has_one_that_works()

  @findings.any(finding => finding.verdict is :works(_))
}
