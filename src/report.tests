// Compares the printed report with a slow model of the spec, on random products and tables. The
// model lists every alternative and carries each obligation up one inclusion at a time. It only
// shares the text of the two files with the real code.
import random

const kinds = ["copied", "linked", "build-only"]
const obligation_names = ["o1", "o2", "o3"]
const known_licenses = ["A", "B", "C", "A WITH x"]
const unknown_licenses = ["U", "B WITH x"]

// An expression's text, and each set of licenses that satisfies it.
data Offer { text: Text, alternatives: List<List<Text>> }
data Edge { parent: Text, kind: Text, child: Text }

data World {
  offers: Map<Text, Offer> = Map(),
  edges: List<Edge> = [],
  passes: Map<Text, List<Text>> = Map(),
  imposes: Map<Text, List<Text>> = Map(),
  conflicts: Map<Text, List<Text>> = Map(),
}

fn pick(edit rng: random.Rng, words: [Str]) -> Text { words[rng.below(words.size)] }

fn pick_some(edit rng: random.Rng, words: [Str]) -> List<Text> {
  var picked = List<Text>()
  for word in words {
    if rng.below(2) == 0 { picked.push(word) }
  }

  picked
}

fn random_offer(edit rng: random.Rng, depth: Int) -> Offer {
  if depth == 0 or rng.below(3) == 0 {
    name = if rng.below(8) == 0 {
      pick(edit rng, unknown_licenses)
    } else {
      pick(edit rng, known_licenses)
    }

    return Offer { text: name, alternatives: [[name]] }
  }

  left = random_offer(edit rng, depth - 1)
  right = random_offer(edit rng, depth - 1)
  if rng.below(2) == 0 {
    return Offer {
      text: "({left.text} OR {right.text})",
      alternatives: left.alternatives + right.alternatives,
    }
  }

  Offer {
    text: "{left.text} AND {right.text}",
    alternatives: left.alternatives.flat_map(
      first => right.alternatives.map(second => first + second)
    ),
  }
}

fn random_world(seed: u64) -> World {
  var rng = random.new(seed), world = World {}
  for name in obligation_names { world.passes[name] = pick_some(edit rng, kinds) }
  for name in known_licenses {
    world.imposes[name] = pick_some(edit rng, obligation_names)
    world.conflicts[name] = pick_some(edit rng, obligation_names)
  }

  // Each component has an earlier parent. The second, if any, makes diamonds and cycles.
  all_names = ["app", "p", "q", "r", "s", "t"]
  names = all_names[..1 + rng.below(6)]
  for at in 1..names.size {
    child = names[at]
    world.offers[child] = random_offer(edit rng, 3)
    world.edges.push(Edge {
      parent: pick(edit rng, names[..at]),
      kind: pick(edit rng, kinds),
      child,
    })

    if rng.below(2) == 0 {
      world.edges.push(Edge { parent: pick(edit rng, names), kind: pick(edit rng, kinds), child })
    }
  }

  world
}

fn World.inclusion_lines(self, parent: Str) -> Text {
  @edges.filter(edge => edge.parent == parent).map(edge => " {edge.kind}: {edge.child}\n").join("")
}

fn World.component_list(self) -> Text {
  "product app\n{@inclusion_lines("app")}"
    + @offers
      .map((name, offer) => "component {name}\n license: {offer.text}\n{@inclusion_lines(name)}")
      .join("")
}

fn listed(words: [Text]) -> Text {
  if words.is_empty() { "nothing" } else { words.join(", ") }
}

fn World.lawyers_table(self) -> Text {
  var out = ""
  for name, passed in @passes {
    out.add("obligation {name}\n means: do {name}\n passes: {listed(passed)}\n")
  }

  for name, imposed in @imposes {
    out.add("license {name}\n imposes: {listed(imposed)}\n conflicts: {listed(@conflicts[name])}\n")
  }

  out
}

fn World.is_carried_up(self, obligation: Str, component: Str) -> Bool {
  var bound = Set<Text>()
  bound.add(component)
  for _ in 0..@offers.size {
    for edge in @edges {
      if bound.has(edge.child) and @passes[obligation].has(edge.kind) { bound.add(edge.parent) }
    }
  }

  bound.has("app")
}

fn World.carried(self, component: Str, licenses: [Text]) -> List<Text> {
  known = licenses.filter(license => @imposes.has(license))
  known.flat_map(license => @imposes[license]).filter(each => @is_carried_up(each, component))
}

fn World.ways_out(self, candidate: Str, component: Str) -> List<List<Text>> {
  @offers[component].alternatives.filter(licenses => {
    not @carried(component, licenses).any(each => @conflicts[candidate].has(each))
  })
}

fn World.first_safe_way(self, candidate: Str, component: Str) -> List<Text>? {
  @ways_out(candidate, component).first_where(way => way.all(license => @imposes.has(license)))
}

fn World.expect_chain(self, line: Str, obligation: Str, component: Str) {
  words = line.words().list()
  expect words[0] == "app" and words.last() == component
  for at in 1..words.size by 2 {
    kind = words[at].trim_prefix("-").trim_suffix("->")
    expect @edges.has(Edge { parent: words[at - 1], kind, child: words[at + 1] })
    expect @passes[obligation].has(kind)
  }
}

// `lines` has a clash and then its chain, for each clash that's shown for the component.
fn World.expect_clashes(self, candidate: Str, component: Str, lines: [Str]) {
  var blamed = Set<Text>()
  for pair in lines.chunks(2) {
    (license, some(rest)) = pair[0].trim().cut_text(" imposes ") else panic("expected a clash")
    obligation = rest.cut(':').0
    expect @imposes[license].has(obligation) and @conflicts[candidate].has(obligation)
    expect @offers[component].alternatives.any(way => way.has(license))
    @expect_chain(pair[1], obligation, component)
    blamed.add(license)
  }

  expect @offers[component].alternatives.all(way => way.any(license => blamed.has(license)))
}

// Returns the lines that are indented below the one that starts with `start`.
fn lines_below(section: Str, start: Str) -> List<Str> {
  lines = section.lines()
  at = lines.find_where(line => line.starts_with(start)) else return []
  indent = " ".repeat(start.size - start.trim_start().size + 2)
  rest = lines[at + 1..]
  rest[..rest.find_where(line => not line.starts_with(indent)) else rest.size]
}

fn components_named(section: Str) -> List<Text> {
  var names = List<Text>()
  for line in section.lines() {
    if line.cut_text(", under ") is (name, some(_)) { names.push(name.trim()) }
  }

  names
}

fn World.expect_plan(self, candidate: Str, section: Str) {
  var taken = Map<Text, List<Text>>()
  for name, offer in @offers {
    taken[name] = @first_safe_way(candidate, name) else panic("the candidate works")
    line = "    {name} under {Set.of(taken[name]).keys().join(" AND ")}"
    expect section.lines().has(line) == (offer.alternatives.size > 1)
  }

  for obligation in obligation_names {
    sources = taken.keys().filter(name => @carried(name, taken[name]).has(obligation))
    shown = lines_below(section, "    {obligation}: do {obligation}").join("\n")
    expect shown == if sources.is_empty() { "" } else { "      from {sources.join(", ")}" }
  }
}

// Checks a candidate's section, and returns the verdict that the summary should give.
fn World.expect_section(self, candidate: Str, section: Str) -> Text {
  blockers = @offers.keys().filter(name => @ways_out(candidate, name).is_empty())
  if not blockers.is_empty() {
    expect section.starts_with("{candidate} is blocked by {blockers.size} component")
    expect components_named(section) == blockers
    for name in blockers {
      @expect_clashes(candidate, name, lines_below(section, "  {name},"))
    }

    return "blocked"
  }

  doubts = @offers.keys().filter(name => @first_safe_way(candidate, name) is none)
  if not doubts.is_empty() {
    expect section.starts_with("{candidate} is undecided") and components_named(section) == doubts
    return "undecided"
  }

  expect section.starts_with("{candidate} works.")
  @expect_plan(candidate, section)
  "works"
}

fn World.expect_unknowns(self, printed: Str) {
  var expected = Set<Text>()
  for name, offer in @offers {
    for license in offer.alternatives.flat_map(way => way) {
      if not @imposes.has(license) { expected.add("  {license}, in {name}") }
    }
  }

  expect lines_below(printed, "Unknown licenses").sorted().join("\n")
    == expected.keys().sorted().join("\n")
}

// Returns the verdicts that it checked.
fn expect_agreement(world: World) -> List<Text> {
  candidates = world.conflicts.keys()
  report = Report(
    Routes(product.parse(world.component_list())),
    policy.parse(world.lawyers_table()),
    candidates,
  )
  printed = report.written()
  world.expect_unknowns(printed)

  paragraphs = printed.split_text("\n\n").list()
  var seen = List<Text>()
  for at, section in paragraphs.last_items(candidates.size) {
    verdict = world.expect_section(candidates[at], section)
    expect paragraphs[0].lines()[at + 1] == "  {candidates[at].pad_end(8)}  {verdict}"
    seen.push(verdict)
  }

  expect report.any_works() == seen.has("works")
  seen
}

test "the report agrees with the model" (seed: u64) { _ = expect_agreement(random_world(seed)) }

test "the random worlds reach each verdict often" {
  var seen = List<Text>()
  for seed in 0..300 { seen.append(expect_agreement(random_world(u64(seed)))) }
  for verdict in ["works", "blocked", "undecided"] {
    expect seen.count(each => each == verdict) > 100
  }
}
