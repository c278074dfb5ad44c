// A slow model of the spec, which lists every alternative and carries each obligation up one
// inclusion at a time. It calls none of the real code, so that one slip can't change both.

pub const kinds = ["copied", "linked", "build-only"]

pub data World {
  offers: Map<Text, Offer> = Map(),
  edges: List<Edge> = [],
  passes: Map<Text, List<Text>> = Map(),
  imposes: Map<Text, List<Text>> = Map(),
  conflicts: Map<Text, List<Text>> = Map(),  // A license with no 'conflicts' line isn't here.
  headings: List<Text> = [],                 // The table's licenses, as it spells them.
  candidates: List<Text> = [],
  preferred: List<Text> = [],
}

pub data Edge { parent: Text, kind: Text, child: Text }

// An expression's text, and each set of licenses that satisfies it.
pub data Offer {
  text: Text,
  alternatives: List<List<Text>>,
  is_bare_choice: Bool = false,
  shape: Shape = :single,
}

// A run of ORs is one list of options, however it's parenthesized.
pub type Shape = single | factors(List<Offer>) | options(List<Offer>)

// One of the product's own inclusions, and what's left of it.
pub data Edit { edge: Edge, replacement: Edge? }

// ## The text of the two files

pub fn World.component_list(self) -> Text {
  "product app\n{@inclusion_lines("app")}"
    + @offers
      .map((name, offer) => "component {name}\n license: {offer.text}\n{@inclusion_lines(name)}")
      .join("")
}

fn World.inclusion_lines(self, parent: Str) -> Text {
  @edges.filter(edge => edge.parent == parent).map(edge => " {edge.kind}: {edge.child}\n").join("")
}

pub fn World.lawyers_table(self) -> Text {
  var out = ""
  for name, passed in @passes {
    out.add("obligation {name}\n means: do {name}\n passes: {listed(passed)}\n")
  }

  for name in @headings {
    out.add("license {name}\n imposes: {listed(@imposed_by(name))}\n")
    if @conflicts.get(name.upper_ascii()) is some(names) {
      out.add(" conflicts: {listed(names)}\n")
    }
  }

  out
}

fn listed(words: [Text]) -> Text {
  if words.is_empty() { "nothing" } else { words.join(", ") }
}

// ## Verdicts

pub fn World.is_known(self, license: Str) -> Bool { @imposes.has(license.upper_ascii()) }

fn World.imposed_by(self, license: Str) -> List<Text> {
  @imposes.get(license.upper_ascii()) else []
}

// Returns the fewest inclusions that carry the obligation up to the product, if any do.
pub fn World.steps_up(self, obligation: Str, component: Str) -> Int? {
  var bound: List<Text> = [component]
  for steps in 1..=@offers.size {
    bound = @edges
      .filter(edge => bound.has(edge.child) and @passes[obligation].has(edge.kind))
      .map(edge => edge.parent)
    if bound.has("app") { return steps }
  }

  none
}

pub fn World.carried(self, component: Str, licenses: [Text]) -> List<Text> {
  imposed = licenses.flat_map(license => @imposed_by(license))
  imposed.filter(each => @steps_up(each, component) is not none)
}

pub fn World.clashing(self, candidate: Str, component: Str, licenses: [Text]) -> List<Text> {
  @carried(component, licenses).filter(each => @conflicts[candidate.upper_ascii()].has(each))
}

fn World.ways_out(self, candidate: Str, component: Str) -> List<List<Text>> {
  @offers[component].alternatives.filter(way => @clashing(candidate, component, way).is_empty())
}

pub fn World.blockers(self, candidate: Str) -> List<Text> {
  @offers.keys().filter(name => @ways_out(candidate, name).is_empty())
}

pub fn World.first_safe_way(self, candidate: Str, component: Str) -> List<Text>? {
  ways_out = @ways_out(candidate, component)
  @offers[component].reordered(@preferred)
    .first_where(way => ways_out.has(way) and way.all(license => @is_known(license)))
}

// Lists the alternatives as if the owners had moved their preferred licenses to the front of each
// OR.
fn Offer.reordered(self, preferred: [Text]) -> List<List<Text>> {
  match @shape {
    :single => @alternatives
    :factors(pair) => combined(pair[0].reordered(preferred), pair[1].reordered(preferred))
    :options(options) => {
      moved = preferred.flat_map(name => options.filter(option => {
        option.shape is :single and option.alternatives[0][0].upper_ascii() == name.upper_ascii()
      }))

      (moved + options).flat_map(option => option.reordered(preferred))
    }
  }
}

pub fn combined(left: [List<Text>], right: [List<Text>]) -> List<List<Text>> {
  left.flat_map(first => right.map(second => first + second))
}

// The report keeps a name's spelling, but always has WITH in capitals.
pub fn as_reported(name: Str) -> Text {
  name.words().map(word => if word.upper_ascii() == "WITH" { "WITH" } else { word }).join(" ")
}

// ## Plans
// The model edits the list by hand, as the owners would, and asks about the result from scratch.

pub fn World.edits_to_unblock(self, candidate: Str) -> List<Edit> {
  var seen = List<Edge>(), back = List<Edge>(), edits = List<Edit>()
  for kind in kinds {
    for edge in @edges {
      if edge.parent != "app" or edge.kind != kind or seen.has(edge) { continue }
      seen.push(edge)
      linked = Edge { ..edge, kind: "linked" }
      if @with_own(back + [edge]).blockers(candidate).is_empty() {
        back.push(edge)
      } else if kind == "copied" and @with_own(back + [linked]).blockers(candidate).is_empty() {
        back.push(linked)
        edits.push(Edit { edge, replacement: linked })
      } else {
        edits.push(Edit { edge, replacement: none })
      }
    }
  }

  edits
}

pub fn World.edited(self, edits: [Edit]) -> World {
  untouched = @edges.filter(edge => edge.parent == "app" and edits.all(each => each.edge != edge))
  @with_own(untouched + edits.filter_map(each => each.replacement))
}

// Returns the world with these as the product's own inclusions, less what nothing then leads to.
fn World.with_own(self, own: [Edge]) -> World {
  edges = own + @edges.filter(edge => edge.parent != "app")
  var reached = Set<Text>.of(["app"]), world = self
  for _ in 0..@offers.size {
    for edge in edges {
      if reached.has(edge.parent) { reached.add(edge.child) }
    }
  }

  world.edges = edges.filter(edge => reached.has(edge.parent))
  world.offers.retain((name, _) => reached.has(name))
  world
}
