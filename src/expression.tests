test "WITH binds tightest, then AND, then OR" {
  expect parse("A OR B WITH x AND C")
    == :one_of([:license("A"), :all_of([:license("B WITH x"), :license("C")])])
  expect parse("A AND B OR C").written() == "(A AND B) OR C"
  expect parse("A AND(B OR C)").written() == "A AND (B OR C)"
  expect parse("((A))") == :license("A")
}

test "operators may be in any case, and are whole words" {
  expect parse("a or b And c with x").written() == "a OR (b AND c WITH x)"
  expect parse("GPL-2.0-or-later") == :license("GPL-2.0-or-later")
}

test "any other words are a name" {
  expect parse("  Public \t Domain ") == :license("Public Domain")
  expect parse("MIT/X11") == :license("MIT/X11")
  expect parse("GPL-2.0+") == :license("GPL-2.0+")
}

test "a malformed expression is refused" {
  expect parse(each("", "A OR", "AND A", "()", "WITH x")) fails :missing_license
  expect parse("A WITH") fails :missing_exception
  expect parse(each("(A OR B) WITH x", "A WITH x WITH y")) fails :misplaced_with
  expect parse(each("A (B)", "(A) B", "((A) B)")) fails :missing_operator
  expect parse("(A OR B") fails :unclosed
  expect parse("A)") fails :unopened
  expect parse(each("A # was A or B", "A# was A or B")) fails :comment
}

expect parse("(".repeat(5000)) fails :too_deep
expect parse_license("A with x") == "A WITH x"
expect parse_license("A OR B") fails :not_single

table Piece | text: Str {
  a         | "A"
  excepted  | "B WITH x"
  both      | "A AND"
  either    | "B OR"
  open      | "("
  close     | "C)"
  then_and  | "AND"
}

test "what is written reads back the same" (pieces: List<Piece>) {
  expression = parse(pieces.map(piece => piece.text).join(" ")) catch _ { return }
  expect parse(expression.written()) == expression
}
