// The layout that both input files share. An entry is a heading and the indented fields below it:
//
//     component renderer
//       license: MIT OR Apache-2.0
//       linked: glyphs, squeeze
import unicode

// Something that's wrong with an input file. Lines are counted from 1.
pub data Mistake { line: Int, message: Text }

pub data Entry { line: Int, kind: Text, name: Text, fields: List<Field> = [] }
pub data Field { line: Int, name: Text, value: Text }

// Text that's pasted from a document often has no-break or thin spaces, which look like any other.
fn is_gap(c: Char) -> Bool { c == '\t' or unicode.category(c) is :space_separator }

const heading_kinds: List<Text> = ["product", "component", "obligation", "license"]
const comment_marks = ascii_set("# ")

// Whether a trimmed comment reads like "# license MIT". Both files follow the same rule.
fn looks_like_heading(comment: Str) -> Bool {
  (kind, name) = comment.trim_start_chars(comment_marks).cut(' ')
  heading_kinds.has(kind) and name is not none
}

pub fn parse(text: Str) -> List<Entry> {
  var entries = List<Entry>()
  var commented_heading: Int? = none  // Its line, until a real heading follows it.
  for index, whole_line in text.trim_prefix("\u{feff}").lines() {
    line = index + 1
    spaced = unicode.split_where(whole_line, c => is_gap(c)).join(" ")
    content = unicode.trim(spaced)

    // Names are printed in the report, where a control character could hide or forge a line. And
    // an editor may end a comment at one, such as a lone CR, and show the rest as another line.
    if content.chars.any(c => c.is_unsafe_to_print()) {
      fail Mistake { line, message: "the line has a control character" }
    }

    if content.is_empty() { continue }
    is_indented = spaced.starts_with(" ")
    if content.starts_with("#") {
      if not is_indented and looks_like_heading(content) { commented_heading = line }
    } else if is_indented {
      if commented_heading is some(above) {
        fail Mistake { line, message: "this field's heading, on line {above}, is commented out" }
      }

      if entries.is_empty() {
        fail Mistake { line, message: "a field needs a heading above it" }
      }

      entries[entries.size - 1].fields.push(parse_field(line, content))
    } else {
      entries.push(parse_heading(line, content))
      commented_heading = none
    }
  }

  entries
}

fn parse_heading(line: Int, content: Str) -> Entry {
  (kind, rest) = content.cut(' ')
  if kind.has(':') { fail Mistake { line, message: "a field has to be indented" } }
  name = rest else fail Mistake { line, message: "expected a name after '{kind}'" }
  Entry { line, kind, name: unicode.trim(name) }
}

fn parse_field(line: Int, content: Str) -> Field {
  (name, some(value)) = content.cut(':')
    else fail Mistake { line, message: "an indented line has to be 'field: value'" }
  if value.is_empty() { fail Mistake { line, message: "'{name}' has no value" } }
  Field { line, name: unicode.trim(name), value: unicode.trim(value) }
}

pub fn Entry.mistake(self, message: Str) -> Mistake { Mistake { line: @line, message } }
pub fn Field.mistake(self, message: Str) -> Mistake { Mistake { line: @line, message } }

// A misspelled field is refused, since skipping it could lose an inclusion or a conflict.
pub fn Entry.allow_only(self, names: [Str]) {
  if @fields.first_where(field => not names.has(field.name)) is some(stray) {
    fail stray.mistake("'{stray.name}' isn't one of this entry's fields: {names.join(", ")}")
  }
}

// Returns a field that has to be there exactly once.
pub fn Entry.single(self, name: Str) -> Field {
  match @fields.filter(field => field.name == name) {
    [] => fail @lacks(name)
    [only] => only
    [_, second, ..] => fail second.mistake("'{@name}' has a second '{name}' line")
  }
}

pub fn Entry.lacks(self, name: Str) -> Mistake { @mistake("'{@name}' has no '{name}' line") }

// Returns a Field for each item of a comma-separated list. Repeating a field adds to its list.
pub fn Entry.items(self, name: Str) -> List<Field> {
  var items = List<Field>()
  for field in @fields {
    if field.name != name { continue }
    for item in field.value.split(',') {
      value = unicode.trim(item)
      if value.is_empty() { fail field.mistake("the list has an empty item") }
      items.push(Field { line: field.line, name, value })
    }
  }

  items
}
