// The licenses whose names begin with X are barred.
fn attempt(text: Str) -> Attempt { avoid(expression.parse(text), name => name.starts_with("X")) }

test "a choice is impossible only if every alternative is" {
  expect attempt("X1 OR A OR B") == :possible(["A"])
  expect attempt("X1 OR X2") == :impossible(["X1", "X2"])
}

test "a conjunction needs every part" {
  expect attempt("A AND (X1 OR B)") == :possible(["A", "B"])
  expect attempt("X1 AND A AND X2") == :impossible(["X1", "X2"])
}

test "nothing is taken from an alternative that failed" {
  expect attempt("A AND X1 OR B") == :possible(["B"])
}

test "a license that could be avoided isn't blamed" {
  expect attempt("(X1 OR A) AND X2") == :impossible(["X2"])
}

test "2^200 alternatives take no time" {
  expect attempt("(A OR B) AND ".repeat(200) + "X1") == :impossible(["X1"])
}
