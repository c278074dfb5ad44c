// Puts a report into words.
part of report

// A summary, any unknown licenses, and then a section for each candidate, with its plan if it has
// one.
pub fn Report.written(self) -> Text {
  var out = @summary() + @describe_unknowns()
  for at, finding in @findings {
    out.add("\n{@section(finding)}")
    if @plans[at] is some(plan) { out.add("\n{@describe_plan(plan)}") }
  }

  out
}

fn Report.summary(self) -> Text {
  width = @findings.map(finding => finding.candidate.char_count()).max() else 0
  var out = "Candidate licenses for {@name(root)}:\n"
  for finding in @findings {
    word = match finding.verdict {
      :works(_) => "works"
      :blocked(_) => "blocked"
      :undecided(_) | :unassessed => "undecided"
    }

    out.add("  {finding.candidate.pad_end(width)}  {word}\n")
  }

  out
}

fn Report.describe_unknowns(self) -> Text {
  lines = unknowns.find(@routes.product, @policy)
    .map(unknown => "  {unknown.license}, in {@name(unknown.component)}\n")
  titled("\nUnknown licenses, which the table doesn't have:\n", lines)
}

fn Report.section(self, finding: Finding) -> Text {
  candidate = finding.candidate
  match finding.verdict {
    :works(choices) => "{candidate} works.\n{@describe_terms(choices, finding.duties)}"
    :blocked(blockers) =>
      "{candidate} is blocked by {blockers.size.with_noun("component", "components")}:\n"
        + blockers.map(blocker => @describe_blocker(blocker)).join("")
    :undecided(doubts) => "{candidate} is undecided, {@describe_doubts(doubts)}"
    :unassessed if @policy.terms(candidate) is none =>
      "{candidate} is undecided, because it's an unknown license.\n"
    :unassessed => "{candidate} is undecided, because the table has no 'conflicts' line for it.\n"
  }
}

fn Report.describe_plan(self, plan: Plan) -> Text {
  count = plan.changes.size.with_noun("change", "changes")
  var out = "To unblock {plan.promise.candidate}, make {count}:\n"
  for change in plan.changes { out.add(@describe_change(change)) }
  if not plan.gone.is_empty() { out.add("  No longer in the product: {@names(plan.gone)}\n") }

  outcome = match plan.promise.verdict {
    :works(choices) => "work.\n{@describe_terms(choices, plan.promise.duties)}"
    :undecided(doubts) => "be undecided, {@describe_doubts(doubts)}"
    :blocked(_) | :unassessed => panic("a plan unblocks a candidate that the table assesses")
  }

  out + "\nWith these changes, {plan.promise.candidate} would {outcome}"
}

fn Report.describe_change(self, change: Change) -> Text {
  chain = @describe_chain([change.step.inclusion])
  order = if change.step.action is :link { "change {chain} to linked" } else { "drop {chain}" }
  "  {order}\n    because of {@names(change.because_of)}\n"
}

fn Report.describe_terms(self, choices: [Choice], owed: Duties) -> Text {
  @describe_choices(choices) + @describe_duties(owed)
}

fn Report.describe_doubts(self, doubts: [Id]) -> Text {
  "because it depends on an unknown license in:\n"
    + doubts.map(id => "  {@name_and_offer(id)}\n").join("")
}

fn Report.describe_blocker(self, blocker: Blocker) -> Text {
  var out = "  {@name_and_offer(blocker.component)}\n"
  for clash in blocker.clashes {
    out.add("    {clash.license} imposes {clash.obligation.name}: {clash.obligation.meaning}\n")
    out.add("      {@describe_chain(clash.chain)}\n")
  }

  out
}

fn Report.describe_chain(self, chain: [Inclusion]) -> Text {
  @name(root) + chain.map(step => " -{step.how.word}-> {@name(step.child)}").join("")
}

// Says which alternative was taken, for each component that has more than one.
fn Report.describe_choices(self, choices: [Choice]) -> Text {
  var lines = List<Text>()
  for choice in choices {
    if @offer(choice.component).has_choice() {
      lines.push(
        "    {@name(choice.component)} under {Set.of(choice.taken).keys().join(" AND ")}\n"
      )
    }
  }

  titled("  Take these alternatives:\n", lines)
}

fn Report.describe_duties(self, owed: Duties) -> Text {
  var lines = List<Text>()
  for obligation, sources in owed {
    lines.push("    {obligation.name}: {obligation.meaning}\n")
    lines.push("      from {sources.map(id => @name(id)).join(", ")}\n")
  }

  titled("  Meet these obligations:\n", lines)
}

// A list that's empty is left out, with its title.
fn titled(title: Str, lines: [Text]) -> Text {
  if lines.is_empty() { "" } else { title + lines.join("") }
}

fn Report.name(self, id: Id) -> Str { @routes.product.components[id].name }

fn Report.names(self, ids: [Id]) -> Text { ids.map(id => @name(id)).join(", ") }

fn Report.offer(self, id: Id) -> read expression.Expression {
  @routes.product.components[id].license else panic("a verdict only names licensed components")
}

fn Report.name_and_offer(self, id: Id) -> Text { "{@name(id)}, under {@offer(id).written()}" }
