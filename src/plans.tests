import ./helpers { sample_policy }

// A semicolon starts a new field.
fn routes_of(own: Str, components: [Str]) -> Routes {
  text = "product app; {own}" + components.map(each => "\ncomponent {each}").join("")
  Routes(product.parse(text.replace(";", "\n")))
}

fn plan_for(routes: Routes, candidate: Str = "Open") -> Plan? {
  parsed = sample_policy()
  make(routes.product, parsed, [], findings.assess(routes, parsed, [], candidate))
}

fn changes(own: Str, components: [Str]) -> List<Text> {
  routes = routes_of(own, components)
  names = routes.product.components.map(component => component.name)
  plan = plan_for(routes) else panic("the candidate is blocked")
  plan.changes.map(change => {
    inclusion = change.step.inclusion
    reasons = change.because_of.map(id => names[id]).join(" ")
    "{change.step.action.name} {inclusion.how.word} {names[inclusion.child]}: {reasons}"
  })
}

test "an inclusion is kept, or else linked, or else dropped" {
  kept = each("a; license: Open", "a; license: Strong OR Odd")
  expect changes("copied: a, b", [kept, "b; license: Strong"]) == ["drop copied b: b"]
  expect changes("copied: a", ["a; license: Weak"]) == ["link copied a: a"]
  expect changes("copied: a", ["a; license: Strong"]) == ["drop copied a: a"]
  expect changes("linked: a", ["a; license: Relink"]) == ["drop linked a: a"]
  expect changes("build-only: a", ["a; license: Paid"]) == ["drop build-only a: a"]
}

test "the copied come back first, then the linked, then the build-only, each as written" {
  components = ["a; license: Strong", "b; license: Strong", "c; license: Paid"]
  expect changes("build-only: c; linked: b, a, b; copied: b; copied: a", components) == [
    "drop copied b: b",
    "drop copied a: a",
    "drop linked b: b",
    "drop linked a: a",
    "drop build-only c: c",
  ]
}

test "two inclusions that each leave an alternative can block together" {
  expect changes("linked: a; copied: a", ["a; license: Weak OR Relink"]) == ["drop linked a: a"]
}

test "linking isn't offered if it makes a new clash" {
  expect changes("copied: a", ["a; license: Weak; linked: b", "b; license: Relink"])
    == ["drop copied a: a"]
}

test "a change's reasons take in the inclusions that came back after it" {
  components = ["a; license: Strong; copied: b", "b; license: Weak OR Relink"]
  expect changes("copied: a; linked: b", components) == ["drop copied a: a b"]
}

test "undoing a change to linked takes that link away, but not one that was declared" {
  components = ["a; license: Weak; copied: b; linked: b", "b; license: Weak OR Relink"]
  expect changes("copied: a", components) == ["link copied a: a"]
  expect changes("copied: a; linked: a", components) == ["link copied a: a b"]
}

test "a cycle through the product doesn't bring back what was dropped" {
  components = ["a; license: Open; linked: app", "b; license: Strong"]
  expect changes("copied: app; linked: a, b", components) == ["drop linked b: b"]
}

test "only a blocked candidate gets a plan" {
  expect plan_for(routes_of("copied: a", [each("a; license: Open", "a; license: Odd")])) is none
  expect plan_for(routes_of("copied: a", ["a; license: Strong"]), each("Weak", "Odd")) is none
}

test "what's gone has no say in the promise, but what any chain leads to does" {
  components = ["a; license: Strong; linked: b, c", "b; license: Odd; linked: a", "c; license: Odd"]
  plan = plan_for(routes_of("linked: a", components)) else panic("it's blocked")
  expect plan.gone == [1, 2, 3] and plan.promise.verdict == :works([])

  partial = plan_for(routes_of("linked: a; build-only: c", components)) else panic("it's blocked")
  expect partial.gone == [1, 2] and partial.promise.verdict == :undecided([3])
}
