import ./helpers { sample_policy }

test "what blocks follows the product's own inclusions as they're replaced" {
  components = product.parse("""
    product app
      copied: outer
    component outer
      license: Weak OR Strong
      copied: inner
    component inner
      license: Strong
      copied: app, odd
    component odd
      license: Strong OR Mystery
    """)
  parsed = sample_policy()
  conflicts = Conflicts.of(parsed, "Open") else panic("the table assesses it")
  var trial = Trial(Baseline { declared: components, conflicts })
  expect trial.blocking_with([Inclusion { how: :copied, child: 1 }]) == [1, 2]
  expect trial.blocking_with([Inclusion { how: :linked, child: 1 }]) == [2]

  // The cycle leads back to the product, but not on to what the product used to include.
  expect trial.blocking_with([Inclusion { how: :copied, child: 2 }]) == [2]
  expect trial.blocking_with([]).is_empty()
}
