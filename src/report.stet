// Puts the verdicts into words.
import ./duties { Duties }
import ./expression { License }
import ./findings { Finding, assess, can_be_met, is_right }
import ./policy { Policy }
import ./product { Id, Inclusion, root }
import ./routes { Routes }
import ./unknowns
import ./verdicts { Blocker, Choice }

pub type Report {
  pub readonly routes: Routes,
  pub readonly policy: Policy,
  pub readonly findings: List<Finding>,
}
  claim every finding in @findings { is_right(@routes, @policy, finding) }
  // Whoever meets the obligations that are listed never has to break their own license.
  claim every finding in @findings { can_be_met(@policy, finding) }

pub fn Report.new(take routes: Routes, take policy: Policy, candidates: [License]) -> Report {
  claim identical(result.routes, old routes) and identical(result.policy, old policy)
  claim result.findings.map(finding => finding.candidate) == candidates

  findings = candidates.map(candidate => assess(routes, policy, candidate))
  Report { routes, policy, findings }
}

pub spec fn Report.has_one_that_works(self) -> Bool {
  any finding in @findings { finding.verdict is :works(_) }
}

pub fn Report.any_works(self) -> Bool {
  claim result == @has_one_that_works()

  @findings.any(finding => finding.verdict is :works(_))
}

// A summary, any unknown licenses, and then a section for each candidate.
pub fn Report.written(self) -> Text {
  var out = @summary() + @describe_unknowns()
  for finding in @findings { out.add("\n{@section(finding)}") }
  out
}

fn Report.summary(self) -> Text {
  width = @findings.map(finding => finding.candidate.char_count()).max() else 0
  var out = "Candidate licenses for {@name(root)}:\n"
  for finding in @findings {
    word = match finding.verdict {
      :works(_) => "works"
      :blocked(_) => "blocked"
      :undecided(_) | :unassessed => "undecided"
    }

    out.add("  {finding.candidate.pad_end(width)}  {word}\n")
  }

  out
}

fn Report.describe_unknowns(self) -> Text {
  lines = unknowns.find(@routes.product, @policy)
    .map(unknown => "  {unknown.license}, in {@name(unknown.component)}\n")
  titled("\nUnknown licenses, which the table doesn't have:\n", lines)
}

fn Report.section(self, finding: Finding) -> Text {
  candidate = finding.candidate
  match finding.verdict {
    :works(choices) =>
      "{candidate} works.\n{@describe_choices(choices)}{@describe_duties(finding.duties)}"
    :blocked(blockers) =>
      "{candidate} is blocked by {blockers.size.with_noun("component", "components")}:\n"
        + blockers.map(blocker => @describe_blocker(blocker)).join("")
    :undecided(doubts) => "{candidate} is undecided, because it depends on an unknown license in:\n"
      + doubts.map(id => "  {@name_and_offer(id)}\n").join("")
    :unassessed if @policy.terms(candidate) is none =>
      "{candidate} is undecided, because it's an unknown license.\n"
    :unassessed => "{candidate} is undecided, because the table has no 'conflicts' line for it.\n"
  }
}

fn Report.describe_blocker(self, blocker: Blocker) -> Text {
  var out = "  {@name_and_offer(blocker.component)}\n"
  for clash in blocker.clashes {
    out.add("    {clash.license} imposes {clash.obligation.name}: {clash.obligation.meaning}\n")
    out.add("      {@describe_chain(clash.chain)}\n")
  }

  out
}

fn Report.describe_chain(self, chain: [Inclusion]) -> Text {
  @name(root) + chain.map(step => " -{step.how.word}-> {@name(step.child)}").join("")
}

// Says which alternative was taken, for each component that has more than one.
fn Report.describe_choices(self, choices: [Choice]) -> Text {
  var lines = List<Text>()
  for choice in choices {
    if @offer(choice.component).has_choice() {
      lines.push(
        "    {@name(choice.component)} under {Set.of(choice.taken).keys().join(" AND ")}\n"
      )
    }
  }

  titled("  Take these alternatives:\n", lines)
}

fn Report.describe_duties(self, owed: Duties) -> Text {
  var lines = List<Text>()
  for obligation, sources in owed {
    lines.push("    {obligation.name}: {obligation.meaning}\n")
    lines.push("      from {sources.map(id => @name(id)).join(", ")}\n")
  }

  titled("  Meet these obligations:\n", lines)
}

// A list that's empty is left out, with its title.
fn titled(title: Str, lines: [Text]) -> Text {
  if lines.is_empty() { "" } else { title + lines.join("") }
}

fn Report.name(self, id: Id) -> Str { @routes.product.components[id].name }

fn Report.offer(self, id: Id) -> read expression.Expression {
  @routes.product.components[id].license else panic("a verdict only names licensed components")
}

fn Report.name_and_offer(self, id: Id) -> Text { "{@name(id)}, under {@offer(id).written()}" }
