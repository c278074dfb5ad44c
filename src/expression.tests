import ./alternatives { avoid }

test "WITH binds tightest, then AND, then OR" {
  expect parse("A OR B WITH x AND C")
    == :one_of([:license("A"), :all_of([:license("B WITH x"), :license("C")])])
  expect parse("A AND B OR C").written() == "(A AND B) OR C"
  expect parse("A AND(B OR C)").written() == "A AND (B OR C)"
  expect parse("((A))") == :license("A")
}

test "operators may be in any case, and are whole words" {
  expect parse("a or b And c with x").written() == "a OR (b AND c WITH x)"
  expect parse("GPL-2.0-or-later") == :license("GPL-2.0-or-later")
}

test "any other words are a name" {
  expect parse("  Public \t Domain ") == :license("Public Domain")
  expect parse("MIT/X11") == :license("MIT/X11")
  expect parse("GPL-2.0+") == :license("GPL-2.0+")
}

test "a range of versions is one license, however it's worded and wherever it stands" {
  joiner = each("or", "OR", "and", "or any", "or a", "and all")
  range = each("later", "Newer", "higher version", "above", "GREATER", "subsequent ones", "up")
  name = "GPL 2 {joiner} {range}"
  expect parse(name) == :license(name)
  expect parse("{name} WITH x") == :license("{name} WITH x")
  expect parse("A WITH {name}") == :license("A WITH {name}")
  expect parse("{name} AND A") == :all_of([:license(name), :license("A")])
  expect parse("{name}, and A") == :all_of([:license("{name},"), :license("A")])
  expect parse("A AND {name} OR B")
    == :one_of([:all_of([:license("A"), :license(name)]), :license("B")])
  expect parse("(GPL 2) {joiner} {range} AND A") fails :missing_operator
}

test "a name that only resembles a range of versions is still an alternative" {
  name = each("UPL-1.0", "Up-1.0", "Higher-Ed", "GPL-2.0-or-later", "any", "A", "Any OSI license")
  expect parse("B or {name}") == :one_of([:license("B"), :license(name)])
}

test "a name with an operator or parentheses in it isn't a single license" {
  name = "Common Development and Distribution License"
  expect parse(name) == :all_of([:license("Common Development"), :license("Distribution License")])
  expect parse_license(name) fails :not_single
  expect parse("Mozilla Public License (MPL)") fails :missing_operator
}

test "a malformed expression is refused" {
  expect parse(each("", "A OR", "AND A", "()", "WITH x")) fails :missing_license
  expect parse("A WITH") fails :missing_exception
  expect parse(each("(A OR B) WITH x", "A WITH x WITH y")) fails :misplaced_with
  expect parse(each("A (B)", "(A) B", "((A) B)")) fails :missing_operator
  expect parse("(A OR B") fails :unclosed
  expect parse("A)") fails :unopened
  expect parse(each("A # was A or B", "A# was A or B")) fails :comment
}

test "a comment after a license is refused" {
  expect parse(each("A // note", "A// note", "A //not B or C", "A OR B // note")) fails :comment
}

test "an OR in a comment is never an alternative, however the comment is marked" {
  license = each("A", "A WITH x", "B AND A", "B OR A", "(A)")
  mark = each(" ; ", ";", " -- ", "--", " - ", " — ", " /* ", " % ", ", ", ". ", ": ", " <!-- ")
  comment = each("not B or C", "was B OR C", " or C", "B AND (C) OR D", "B AND (C OR D)")
  expect parse(license + mark + comment) fails :doubtful_or
}

// Whatever a mark between two expressions means, it isn't safe to take an alternative that skips
// it.
test "no alternative gets around punctuation that's outside parentheses" {
  sides = ["A", "A OR B", "A AND B", "A or B AND C", "A AND (B OR C)", "(A OR B) AND C WITH x"]
  mark = each(",", ";", ":", ".", "&", "&&", "|", "/", "*", "-", " +", "!", "—", "；", "•")
  gap = each("", " ") + mark + each(" ", " and ", " with ")
  for left in sides {
    for right in sides {
      offer = parse(left + gap + right) catch _ { continue }
      expect avoid(offer, license => license.contains(mark.trim())) is :impossible(_)
    }
  }
}

// With no space before it, "or" isn't an operator, so nothing is offered but an unknown license.
expect parse("A;or C") == :license("A;or C")

test "a name with punctuation only needs parentheses beside an OR" {
  name = each("Apache License, Version 2.0", "EPL - v 1.0", "MIT*", "https://example.com/terms")
  expect parse(name) == :license(name)
  expect parse("A OR ({name})") == :one_of([:license("A"), :license(name)])
  expect parse("{name} AND A") == :all_of([:license(name), :license("A")])
  expect parse("({name}) OR A") == :one_of([:license(name), :license("A")])
  expect parse("({name} WITH x) OR A") == :one_of([:license("{name} WITH x"), :license("A")])
  expect parse("(A OR B) AND {name}")
    == :all_of([:one_of([:license("A"), :license("B")]), :license(name)])
  expect parse(each("{name} OR A", "A OR {name}", "A OR (B) AND {name}")) fails :doubtful_or
}

test "a name of plain words needs no parentheses" {
  name =
    each("Public Domain", "MIT/X11", "GPL-2.0+", "DocumentRef-a:LicenseRef-b_c", "LiLiQ Québec")
  expect parse("{name} {each("OR", "or")} A") == :one_of([:license(name), :license("A")])
}

expect parse("(".repeat(5000)) fails :too_deep
expect parse_license("A with x") == "A WITH x"
expect parse_license("A OR B") fails :not_single

table Piece | text: Str {
  a         | "A"
  excepted  | "B WITH x"
  both      | "A AND"
  either    | "B OR"
  open      | "("
  close     | "C)"
  then_and  | "AND"
  marked    | "(D, v2) OR"
  range     | "or later"
  lone_word | "(later)"
}

test "what is written reads back the same" (pieces: List<Piece>) {
  expression = parse(pieces.map(piece => piece.text).join(" ")) catch _ { return }
  expect parse(expression.written()) == expression
}
