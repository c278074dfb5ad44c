import ./helpers { sample_policy }

// The product includes `outer`, which includes `inner`, which makes the offer.
fn verdict(outer: Str, inner: Str, offer: Str, candidate: Str = "Open") -> Verdict {
  components = product.parse("""
    product app
      {outer}: outer
    component outer
      license: Open
      {inner}: inner
    component inner
      license: {offer}
    """)
  judge(Routes(components), sample_policy(), [], candidate)
}

test "how each component is included decides how far an obligation is carried" {
  expect verdict("copied", "copied", each("Weak", "Strong WITH Linking")) is :blocked(_)
  expect verdict("linked", "copied", each("Weak", "Strong WITH Linking")) is :works(_)
  expect verdict("copied", "linked", "Weak") is :works(_)
  expect verdict("copied", "linked", "Strong") is :blocked(_)
  expect verdict("build-only", "copied", "Strong") is :works(_)
  expect verdict("copied", "copied", "Strong", candidate: "Strong") is :works(_)
}

test "a blocker has a clash for each alternative, once, with its chain" {
  :blocked([blocker]) =
    verdict("copied", "copied", "Strong OR Weak OR Strong") else panic("not blocked")
  expect blocker.component == 2
  expect blocker.clashes.map(clash => "{clash.license} {clash.obligation.name}")
    == ["Strong strong", "Weak weak"]
  expect blocker.clashes[0].chain
    == [Inclusion { how: :copied, child: 1 }, Inclusion { how: :copied, child: 2 }]
}

test "the alternative that's taken is known and doesn't clash" {
  expect verdict("linked", "copied", "Strong OR Mystery OR Weak")
    == :works([Choice { component: 1, taken: ["Open"] }, Choice { component: 2, taken: ["Weak"] }])
}

test "an unknown license neither blocks a candidate nor clears it" {
  expect verdict(each("copied", "build-only"), "copied", "Mystery") == :undecided([2])
  expect verdict("copied", "copied", each("Strong OR Mystery", "Open WITH Linking"))
    == :undecided([2])
  expect verdict("copied", "copied", "Strong AND Mystery") is :blocked(_)
}

test "a candidate needs a conflicts line in the table" {
  expect verdict("copied", "copied", "Open", candidate: each("Weak", "Mystery")) is :unassessed
}
