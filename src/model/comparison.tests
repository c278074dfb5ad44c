// Gives a world to the real code, as the text of two files and some license names, and checks the
// printed report against the model.
//
// The text that's expected with plans is partly taken from real reports: the one without plans, and
// the section that the edited list gets. Each of those is itself checked against the model.
import /src/expression
import /src/policy
import /src/product
import /src/report { Report }
import /src/routes { Routes }
import ./drawing { obligation_names }
import ./world { Edge, World, as_reported }

pub table Outcome   | word: Str {
  works             | "works"
  blocked           | "blocked"
  needs_unknown     | "undecided"
  unknown_candidate | "undecided"
  no_conflicts_line | "undecided"
}

// ## Reports

// Checks the report that has no plans, and returns each candidate's outcome.
pub fn expect_report(world: World) -> List<Outcome> {
  candidates = world.candidates.map(name => as_reported(name))
  report = real_report(world)
  printed = report.written()
  world.expect_unknowns(printed)

  paragraphs = printed.split_text("\n\n").list()
  width = candidates.map(name => name.size).max() else panic("every world has candidates")
  var seen = List<Outcome>()
  for at, section in paragraphs.last_items(candidates.size) {
    outcome = world.expect_section(candidates[at], section)
    expect paragraphs[0].lines()[at + 1] == "  {candidates[at].pad_end(width)}  {outcome.word}"
    seen.push(outcome)
  }

  expect report.any_works() == seen.has(:works)
  seen
}

fn World.expect_unknowns(self, printed: Str) {
  var expected = Set<Text>()
  for name, offer in @offers {
    for license in offer.alternatives.flat_map(way => way) {
      if not @is_known(license) { expected.add("  {license}, in {name}") }
    }
  }

  expect lines_below(printed, "Unknown licenses").sorted().join("\n")
    == expected.keys().sorted().join("\n")
}

// Checks a candidate's section, and returns the outcome that the summary should give.
fn World.expect_section(self, candidate: Str, section: Str) -> Outcome {
  if not @is_known(candidate) {
    expect section.trim() == "{candidate} is undecided, because it's an unknown license."
    return :unknown_candidate
  }

  if not @conflicts.has(candidate.upper_ascii()) {
    expect section.trim()
      == "{candidate} is undecided, because the table has no 'conflicts' line for it."
    return :no_conflicts_line
  }

  blockers = @blockers(candidate)
  if not blockers.is_empty() {
    expect section.starts_with("{candidate} is blocked by {blockers.size} component")
    expect components_named(section) == blockers
    for name in blockers {
      @expect_clashes(candidate, name, lines_below(section, "  {name},"))
    }

    return :blocked
  }

  doubts = @offers.keys().filter(name => @first_safe_way(candidate, name) is none)
  if not doubts.is_empty() {
    expect section.starts_with("{candidate} is undecided") and components_named(section) == doubts
    return :needs_unknown
  }

  expect section.starts_with("{candidate} works.")
  @expect_terms(candidate, section)
  :works
}

// Checks the alternatives to take and the obligations to meet, for a candidate that works.
fn World.expect_terms(self, candidate: Str, section: Str) {
  var taken = Map<Text, List<Text>>()
  for name, offer in @offers {
    taken[name] = @first_safe_way(candidate, name) else panic("the candidate works")
    line = "    {name} under {Set.of(taken[name]).keys().join(" AND ")}"
    expect section.lines().has(line) == (offer.alternatives.size > 1)
  }

  for obligation in obligation_names {
    sources = taken.keys().filter(name => @carried(name, taken[name]).has(obligation))
    shown = lines_below(section, "    {obligation}: do {obligation}").join("\n")
    expect shown == if sources.is_empty() { "" } else { "      from {sources.join(", ")}" }
  }
}

// `lines` has a clash and then its chain, for each clash that's shown for the component.
fn World.expect_clashes(self, candidate: Str, component: Str, lines: [Str]) {
  var blamed = Map<Text, List<Text>>()
  for pair in lines.chunks(2) {
    (license, some(rest)) = pair[0].trim().cut_text(" imposes ") else panic("expected a clash")
    obligation = rest.cut(':').0
    expect @offers[component].alternatives.any(way => way.has(license))
    @expect_chain(pair[1], obligation, component)
    blamed.get_or_insert(license, []).push(obligation)
  }

  for license, shown in blamed { expect shown == @clashing(candidate, component, [license]) }
  expect @offers[component].alternatives.all(way => way.any(license => blamed.has(license)))
}

fn World.expect_chain(self, line: Str, obligation: Str, component: Str) {
  words = line.words().list()
  expect words[0] == "app" and words.last() == component
  expect @steps_up(obligation, component) == words.size / 2
  for at in 1..words.size by 2 {
    kind = words[at].trim_prefix("-").trim_suffix("->")
    expect @edges.has(Edge { parent: words[at - 1], kind, child: words[at + 1] })
    expect @passes[obligation].has(kind)
  }
}

// ## Plans

// Checks the plain report, and that --unblock adds the model's plans to it and changes nothing
// else. Returns the report with its plans.
pub fn expect_plans(world: World) -> Text {
  outcomes = expect_report(world)
  plain = real_report(world).written()
  paragraphs = plain.split_text("\n\n").list()
  var expected = paragraphs[..paragraphs.size - outcomes.size].join("\n\n") + "\n"
  for at, section in paragraphs.last_items(outcomes.size) {
    expected.add("\n{section.trim_end()}\n")
    if outcomes[at] is :blocked {
      expected.add("\n{world.expected_plan(as_reported(world.candidates[at]))}")
    }
  }

  report = real_report(world, wants_plans: true)
  expect report.written() == expected
  expect report.any_works() == outcomes.has(:works)
  expected
}

// Returns the plan's text. It also checks the two rules that must hold of every plan.
fn World.expected_plan(self, candidate: Str) -> Text {
  edits = @edits_to_unblock(candidate)
  noun = if edits.size == 1 { "change" } else { "changes" }
  var out = "To unblock {candidate}, make {edits.size} {noun}:\n"
  for each in edits {
    chain = "app -{each.edge.kind}-> {each.edge.child}"
    out.add(
      if each.replacement is none { "  drop {chain}\n" } else { "  change {chain} to linked\n" }
    )

    undone = @edited(edits.filter(other => other != each))
    expect undone.expect_section(candidate, undone.real_section(candidate)) == :blocked
    out.add("    because of {undone.blockers(candidate).join(", ")}\n")
  }

  revised = @edited(edits)
  gone = @offers.keys().filter(name => not revised.offers.has(name))
  if not gone.is_empty() { out.add("  No longer in the product: {gone.join(", ")}\n") }

  section = revised.real_section(candidate)
  outcome = revised.expect_section(candidate, section)
  expect outcome is :works | :needs_unknown
  first_line = if outcome is :works {
    "would work."
  } else {
    "would be undecided, because it depends on an unknown license in:"
  }

  rest = section.cut('\n').1 else panic("a section ends with a newline")
  "{out}\nWith these changes, {candidate} {first_line}\n{rest}"
}

// ## Getting and reading a real report

pub fn real_report(world: World, wants_plans: Bool = false) -> Report {
  Report(
    Routes(product.parse(world.component_list())),
    policy.parse(world.lawyers_table()),
    world.preferred.map(name => expression.parse_license(name)),
    world.candidates.map(name => expression.parse_license(name)),
    wants_plans,
  )
}

// The section that the real code prints for the candidate, without --unblock.
fn World.real_section(self, candidate: Str) -> Text {
  printed = real_report(World { ..self, candidates: [candidate] }).written()
  printed.split_text("\n\n").last() else panic("a report has a section")
}

// Returns the lines that are indented below the one that starts with `start`.
fn lines_below(section: Str, start: Str) -> List<Str> {
  lines = section.lines()
  at = lines.find_where(line => line.starts_with(start)) else return []
  indent = " ".repeat(start.size - start.trim_start().size + 2)
  rest = lines[at + 1..]
  rest[..rest.find_where(line => not line.starts_with(indent)) else rest.size]
}

fn components_named(section: Str) -> List<Text> {
  var names = List<Text>()
  for line in section.lines() {
    if line.cut_text(", under ") is (name, some(_)) { names.push(name.trim()) }
  }

  names
}
