// Compares the printed report with a slow model of the spec, on random products and tables. The
// model lists every alternative and carries each obligation up one inclusion at a time. It only
// shares the text of the two files with the real code.
import ./model/drawing { obligation_names, random_world, random_world_to_unblock, with_preferences }
import ./model/world { Edge, World, as_reported, kinds }

fn World.expect_chain(self, line: Str, obligation: Str, component: Str) {
  words = line.words().list()
  expect words[0] == "app" and words.last() == component
  expect @steps_up(obligation, component) == words.size / 2
  for at in 1..words.size by 2 {
    kind = words[at].trim_prefix("-").trim_suffix("->")
    expect @edges.has(Edge { parent: words[at - 1], kind, child: words[at + 1] })
    expect @passes[obligation].has(kind)
  }
}

// `lines` has a clash and then its chain, for each clash that's shown for the component.
fn World.expect_clashes(self, candidate: Str, component: Str, lines: [Str]) {
  var blamed = Map<Text, List<Text>>()
  for pair in lines.chunks(2) {
    (license, some(rest)) = pair[0].trim().cut_text(" imposes ") else panic("expected a clash")
    obligation = rest.cut(':').0
    expect @offers[component].alternatives.any(way => way.has(license))
    @expect_chain(pair[1], obligation, component)
    blamed.get_or_insert(license, []).push(obligation)
  }

  for license, shown in blamed { expect shown == @clashing(candidate, component, [license]) }
  expect @offers[component].alternatives.all(way => way.any(license => blamed.has(license)))
}

// Returns the lines that are indented below the one that starts with `start`.
fn lines_below(section: Str, start: Str) -> List<Str> {
  lines = section.lines()
  at = lines.find_where(line => line.starts_with(start)) else return []
  indent = " ".repeat(start.size - start.trim_start().size + 2)
  rest = lines[at + 1..]
  rest[..rest.find_where(line => not line.starts_with(indent)) else rest.size]
}

fn components_named(section: Str) -> List<Text> {
  var names = List<Text>()
  for line in section.lines() {
    if line.cut_text(", under ") is (name, some(_)) { names.push(name.trim()) }
  }

  names
}

fn World.expect_plan(self, candidate: Str, section: Str) {
  var taken = Map<Text, List<Text>>()
  for name, offer in @offers {
    taken[name] = @first_safe_way(candidate, name) else panic("the candidate works")
    line = "    {name} under {Set.of(taken[name]).keys().join(" AND ")}"
    expect section.lines().has(line) == (offer.alternatives.size > 1)
  }

  for obligation in obligation_names {
    sources = taken.keys().filter(name => @carried(name, taken[name]).has(obligation))
    shown = lines_below(section, "    {obligation}: do {obligation}").join("\n")
    expect shown == if sources.is_empty() { "" } else { "      from {sources.join(", ")}" }
  }
}

table Outcome       | word: Str {
  works             | "works"
  blocked           | "blocked"
  needs_unknown     | "undecided"
  unknown_candidate | "undecided"
  no_conflicts_line | "undecided"
}

// Checks a candidate's section, and returns the outcome that the summary should give.
fn World.expect_section(self, candidate: Str, section: Str) -> Outcome {
  if not @is_known(candidate) {
    expect section.trim() == "{candidate} is undecided, because it's an unknown license."
    return :unknown_candidate
  }

  if not @conflicts.has(candidate.upper_ascii()) {
    expect section.trim()
      == "{candidate} is undecided, because the table has no 'conflicts' line for it."
    return :no_conflicts_line
  }

  blockers = @blockers(candidate)
  if not blockers.is_empty() {
    expect section.starts_with("{candidate} is blocked by {blockers.size} component")
    expect components_named(section) == blockers
    for name in blockers {
      @expect_clashes(candidate, name, lines_below(section, "  {name},"))
    }

    return :blocked
  }

  doubts = @offers.keys().filter(name => @first_safe_way(candidate, name) is none)
  if not doubts.is_empty() {
    expect section.starts_with("{candidate} is undecided") and components_named(section) == doubts
    return :needs_unknown
  }

  expect section.starts_with("{candidate} works.")
  @expect_plan(candidate, section)
  :works
}

fn World.expect_unknowns(self, printed: Str) {
  var expected = Set<Text>()
  for name, offer in @offers {
    for license in offer.alternatives.flat_map(way => way) {
      if not @is_known(license) { expected.add("  {license}, in {name}") }
    }
  }

  expect lines_below(printed, "Unknown licenses").sorted().join("\n")
    == expected.keys().sorted().join("\n")
}

fn World.report(self, wants_plans: Bool = false) -> Report {
  Report(
    Routes(product.parse(@component_list())),
    policy.parse(@lawyers_table()),
    @preferred.map(name => expression.parse_license(name)),
    @candidates.map(name => expression.parse_license(name)),
    wants_plans,
  )
}

// Returns the outcomes that it checked.
fn expect_agreement(world: World) -> List<Outcome> {
  candidates = world.candidates.map(name => as_reported(name))
  report = world.report()
  printed = report.written()
  world.expect_unknowns(printed)

  paragraphs = printed.split_text("\n\n").list()
  width = candidates.map(name => name.size).max() else panic("every world has candidates")
  var seen = List<Outcome>()
  for at, section in paragraphs.last_items(candidates.size) {
    outcome = world.expect_section(candidates[at], section)
    expect paragraphs[0].lines()[at + 1] == "  {candidates[at].pad_end(width)}  {outcome.word}"
    seen.push(outcome)
  }

  expect report.any_works() == seen.has(:works)
  seen
}

test "the report agrees with the model" (seed: u64) { _ = expect_agreement(random_world(seed)) }

test "the random worlds reach each outcome often" {
  var seen = List<Outcome>()
  for seed in 0..300 { seen.append(expect_agreement(random_world(u64(seed)))) }
  for outcome in Outcome.all { expect seen.count(each => each == outcome) > 100 }
}

// The section that the real code prints for the candidate, without the option.
fn World.section(self, candidate: Str) -> Text {
  printed = World { ..self, candidates: [candidate] }.report().written()
  printed.split_text("\n\n").last() else panic("a report has a section")
}

// Returns the plan's text. It also checks the two rules that must hold of every plan.
fn World.plan(self, candidate: Str) -> Text {
  edits = @edits_to_unblock(candidate)
  noun = if edits.size == 1 { "change" } else { "changes" }
  var out = "To unblock {candidate}, make {edits.size} {noun}:\n"
  for each in edits {
    chain = "app -{each.edge.kind}-> {each.edge.child}"
    out.add(
      if each.replacement is none { "  drop {chain}\n" } else { "  change {chain} to linked\n" }
    )

    undone = @edited(edits.filter(other => other != each))
    expect undone.expect_section(candidate, undone.section(candidate)) == :blocked
    out.add("    because of {undone.blockers(candidate).join(", ")}\n")
  }

  revised = @edited(edits)
  gone = @offers.keys().filter(name => not revised.offers.has(name))
  if not gone.is_empty() { out.add("  No longer in the product: {gone.join(", ")}\n") }

  section = revised.section(candidate)
  outcome = revised.expect_section(candidate, section)
  expect outcome is :works | :needs_unknown
  first_line = if outcome is :works {
    "would work."
  } else {
    "would be undecided, because it depends on an unknown license in:"
  }

  rest = section.cut('\n').1 else panic("a section ends with a newline")
  "{out}\nWith these changes, {candidate} {first_line}\n{rest}"
}

// Returns the report with its plans.
fn expect_plans(world: World) -> Text {
  outcomes = expect_agreement(world)
  plain = world.report().written()
  paragraphs = plain.split_text("\n\n").list()
  var expected = paragraphs[..paragraphs.size - outcomes.size].join("\n\n") + "\n"
  for at, section in paragraphs.last_items(outcomes.size) {
    expected.add("\n{section.trim_end()}\n")
    if outcomes[at] is :blocked {
      expected.add("\n{world.plan(as_reported(world.candidates[at]))}")
    }
  }

  report = world.report(wants_plans: true)
  expect report.written() == expected
  expect report.any_works() == outcomes.has(:works)
  expected
}

test "the plans agree with the model" (seed: u64) {
  _ = expect_plans(random_world_to_unblock(seed))
}

test "the random worlds reach each part of a plan often" {
  var printed = ""
  for seed in 0..300 {
    printed.add(expect_plans(random_world_to_unblock(u64(seed))))
  }

  parts = ["1 change:", "3 changes:", "to linked", "No longer", "would work", "would be undecided"]
  for part in parts { expect printed.count(part) > 20 }
  for kind in kinds { expect printed.count("drop app -{kind}->") > 20 }
}

test "the report and the plans agree with the model, whatever is preferred" (seed: u64) {
  _ = expect_plans(with_preferences(random_world_to_unblock(seed), seed))
}

// Returns the report, less the alternatives to take and the obligations to meet.
fn without_terms(printed: Str) -> Text {
  var kept = List<Text>(), is_in_terms = false
  for line in printed.lines() {
    is_in_terms = line is "  Take these alternatives:" | "  Meet these obligations:"
      or (is_in_terms and not line.is_empty())
    if not is_in_terms { kept.push(line) }
  }

  kept.join("\n")
}

test "preferences often change the terms, but nothing else" {
  var changed_reports = 0, changed_promises = 0
  for seed in 0..300 {
    world = random_world_to_unblock(u64(seed))
    before = world.report(wants_plans: true).written()
    after = expect_plans(with_preferences(world, u64(seed)))
    expect without_terms(after) == without_terms(before)

    paragraphs = before.split_text("\n\n").list()
    changed = after.split_text("\n\n").filter(paragraph => not paragraphs.has(paragraph))
    changed_promises += changed.count(paragraph => paragraph.starts_with("With these changes"))
    changed_reports += changed.count(paragraph => paragraph.contains(" works.\n"))
  }

  expect changed_reports > 20 and changed_promises > 20
}
