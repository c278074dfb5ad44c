// The licenses whose names begin with X are barred.
fn attempt(text: Str, preferred: [License] = []) -> Attempt {
  avoid(expression.parse(text), name => name.starts_with("X"), preferred)
}

test "a choice is impossible only if every alternative is" {
  expect attempt("X1 OR A OR B") == :possible(["A"])
  expect attempt("X1 OR X2") == :impossible(["X1", "X2"])
}

test "a conjunction needs every part" {
  expect attempt("A AND (X1 OR B)") == :possible(["A", "B"])
  expect attempt("X1 AND A AND X2") == :impossible(["X1", "X2"])
}

test "nothing is taken from an alternative that failed" {
  expect attempt("A AND X1 OR B") == :possible(["B"])
}

test "a license that could be avoided isn't blamed" {
  expect attempt("(X1 OR A) AND X2") == :impossible(["X2"])
}

test "2^200 alternatives take no time" {
  expect attempt("(A OR B) AND ".repeat(200) + "X1") == :impossible(["X1"])
}

test "the earliest preferred license wins, wherever the parentheses are" {
  offer = each("A OR B OR C OR D", "(A OR B) OR (C OR D)", "A OR (B OR ((C) OR D))", "C OR B OR A")
  expect attempt(offer, ["C", "B"]) == :possible(["C"])
  expect attempt(offer, ["E", "B", "C", "B"]) == :possible(["B"])
}

test "a preference applies to each OR, however deep" {
  expect attempt("(A OR B) AND (X1 OR C AND (D OR B))", ["B"]) == :possible(["B", "C", "B"])
}

test "an OR that doesn't offer the license by itself takes its first alternative" {
  other = each("C", "B AND C", "B AND B", "B WITH C", "(C OR B) AND (D OR B)")
  expect attempt("A OR {other}", ["B"]) == :possible(["A"])
  expect attempt("A AND C OR D", ["B"]) == :possible(["A", "C"])
}

test "a preferred license that's barred is passed over" {
  expect attempt("A OR X1 OR B", ["X1", "B"]) == :possible(["B"])
  expect attempt("X2 OR A OR X1 OR B", ["X1"]) == :possible(["A"])
  expect attempt("X1 OR X2", ["X2"]) == :impossible(["X1", "X2"])
}

test "a preference matches in any ASCII case, and the first spelling is kept" {
  expect attempt("A OR Mit OR MIT", each(["mit"], ["MIT"])) == :possible(["Mit"])
  expect attempt("A OR Mit OR MIT", ["B", "MIT"]) == :possible(["Mit"])
  expect attempt("A OR É", ["é"]) == :possible(["A"])
}
