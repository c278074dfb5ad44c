import ./helpers { refusal }

test "entries are read past comments, blank lines, a byte-order mark and CR LF" {
  expect parse("\u{feff}# note\r\ncomponent C# kit\r\n\r\n  # note\r\n\tlinked : org:a \r\n") == [
    Entry {
      line: 2,
      kind: :component,
      name: "C# kit",
      fields: [Field { line: 5, name: "linked", value: "org:a" }],
    },
  ]
}

expect parse("component a\n license: A\u{a0}OR B")[0].fields[0].value == "A OR B"

test "a malformed line is refused" {
  expect refusal(() => parse("  a: b")) == "1: a field needs a heading above it"
  expect refusal(() => parse("component")) == "1: expected a name after 'component'"
  expect refusal(() => parse("component a\nlinked: b")) == "2: a field has to be indented"
  expect refusal(() => parse("component a\n linked b"))
    == "2: an indented line has to be 'field: value'"
  expect refusal(() => parse("component a\n linked: ")) == "2: 'linked' has no value"
  expect refusal(() => parse("component a\u{1b}[2J")) == "1: the line has a control character"
}

test "a comment can't swallow what an editor shows as the next line" {
  line_break = each("\r", "\u{b}", "\u{c}", "\u{85}", "\u{2028}", "\u{2029}")
  indent = each("", " ")
  expect refusal(() => parse("product app\n{indent}# note{line_break} linked: lib\n"))
    == "2: the line has a control character"
}

test "a comment may have tabs, and a line may be only a page break" {
  expect parse("#\tnote\r\r\n\u{c}\nproduct app")
    == [Entry { line: 3, kind: :product, name: "app" }]
}

test "a line break is ignored around a line's text, but can't begin an indent" {
  mark = each("\r", "\u{b}", "\u{c}", "\u{85}", "\u{2028}", "\u{2029}")
  expect parse("{mark}product app{mark}\n {mark}linked: lib{mark}")
    == parse("product app\n linked: lib")
  expect refusal(() => parse("product app\n{mark} linked: lib")) == "2: a field has to be indented"
  expect refusal(() => parse("product app\n{mark} # component a\n linked: lib"))
    == "3: this field's heading, on line 2, is commented out"
}

test "a list may take several lines" {
  entry = parse("component a\n linked: b, c\n copied: d,\n linked: e")[0]
  expect entry.items("linked").map(item => "{item.line} {item.value}") == ["2 b", "2 c", "4 e"]
  expect entry.items("other").is_empty()
  expect refusal(() => entry.items("copied")) == "3: the list has an empty item"
}

test "a missing, repeated or misspelled field is refused" {
  entry = parse("component a\n x: 1\n y: 2\n y: 3")[0]
  expect entry.single("x").value == "1"
  expect refusal(() => entry.single("y")) == "4: 'a' has a second 'y' line"
  expect refusal(() => entry.single("z")) == "1: 'a' has no 'z' line"
  expect refusal(() => entry.allow_only(["x", "y"])) == "accepted"
  expect refusal(() => entry.allow_only(["x", "z"]))
    == "3: 'y' isn't one of this entry's fields: x, z"
}

// ## Comments

table Marks   | text: Str {
  usual       | "# "
  tight       | "#"
  several     | "###"
  wide        | "##   "
  twice       | "# # "
  tab         | "#\t"
  pasted      | "#\u{a0}"
  on_new_page | "\u{c}# "
}

table Heading | text: Str {
  product     | "product x"
  component   | "component C# kit"
  obligation  | "obligation\to \r"
  license     | "license\u{a0} A WITH x"
}

// None of these is a commented-out heading, though most are close.
table Remark    | text: Str {
  blank         | ""
  spaces        | "  "
  page_break    | "\u{c}"
  bare          | "#"
  prose         | "# the license is new"
  field         | "#   linked: a"
  license_field | "# license: MIT"
  capital       | "# License changed"
  plural        | "# components that we link"
  no_name       | "# license"
  only_spaces   | "# product \t"
  bullet        | "# - obligation o"
  indented      | "  # license A"
  tabbed        | "\t#component a"
  pasted        | "\u{a0}# product x"
}

type Line = heading | commented_out(Marks, Heading) | field | remark(Remark)

fn Line.text(self) -> Text {
  match self {
    :heading => "component a"
    :commented_out(marks, heading) => marks.text + heading.text
    :field => "  linked: b"
    :remark(remark) => remark.text
  }
}

// A field belongs to the nearest heading above it, whether or not that's commented out.
fn expect_fields_stay_put(lines: [Line]) {
  text = lines.map(line => line.text()).join("\n")
  var expected = List<Entry>()
  for at, line in lines {
    if line is :heading {
      expected.push(Entry { line: at + 1, kind: :component, name: "a" })
    }

    if line is not :field { continue }

    owner = lines[..at].find_last_where(above => above is :heading | :commented_out(_, _)) else {
      expect refusal(() => parse(text)) == "{at + 1}: a field needs a heading above it"
      return
    }

    edit entry = expected.first_where(listed => listed.line == owner + 1) else {
      expect refusal(() => parse(text))
        == "{at + 1}: this field's heading, on line {owner + 1}, is commented out"
      return
    }

    entry.fields.push(Field { line: at + 1, name: "linked", value: "b" })
  }

  expect parse(text) == expected
}

test "a field counts for its own heading, or is refused" (lines: List<Line>) {
  expect_fields_stay_put(lines)
  expect_fields_stay_put([Line.heading] + lines)
}

test "a field is refused however its heading is commented out, and whatever is between" {
  heading = Line.commented_out(each(Marks.all), each(Heading.all))
  for remark in Remark.all {
    expect_fields_stay_put([:heading, :field, heading, :remark(remark), :field])
    expect_fields_stay_put([heading, :remark(remark), :field])
    expect_fields_stay_put([heading, :heading, :remark(remark), :field, heading])
  }
}
