// Puts a candidate's verdict together with the duties that follow from it.
import ./duties { Duties, are_duties_of }
import ./expression { License }
import ./policy { Policy }
import ./routes { Routes }
import ./verdicts { Verdict, is_verdict_on }

// Only a candidate that works has duties.
pub data Finding { candidate: License, verdict: Verdict, duties: Duties }

pub fn assess(routes: Routes, policy: Policy, preferred: [License], candidate: Str) -> Finding {
  claim result.candidate == candidate
  claim is_right(routes, policy, preferred, result) and can_be_met(policy, result)

  verdict = verdicts.judge(routes, policy, preferred, candidate)
  owed = if verdict is :works(choices) { duties.gather(routes, policy, choices) } else { Duties() }
  Finding { candidate, verdict, duties: owed }
}

// The verdict is the one on this candidate, and the duties are those of the choices that it made.
pub spec fn is_right(
  routes: Routes,
  policy: Policy,
  preferred: [License],
  finding: Finding,
) -> Bool {
  is_verdict_on(routes, policy, preferred, finding.candidate, finding.verdict)
    and if finding.verdict is :works(choices) {
      are_duties_of(routes, policy, choices, finding.duties)
    } else {
      finding.duties.is_empty()
    }
}

pub spec fn can_be_met(policy: Policy, finding: Finding) -> Bool {
  every obligation, _ in finding.duties {
    policy.terms(finding.candidate) is some(terms)
      and terms.conflicts is some(conflicts)
      and not conflicts.has(obligation.name)
  }
}
