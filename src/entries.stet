// The layout that both input files share. An entry is a heading and the indented fields below it:
//
//     component renderer
//       license: MIT OR Apache-2.0
//       linked: glyphs, squeeze
import unicode

// Something that's wrong with an input file. Lines are counted from 1.
pub data Mistake { line: Int, message: Text }

// The first word of a heading, in either file. An entry can only be told by its Kind, so a new kind
// of entry has to be added here, and is then also noticed when its heading is commented out.
pub type Kind = product | component | obligation | license

// `kind` is none for any other word. Each file's reader refuses that, and says what it expected.
pub data Entry { line: Int, kind: Kind?, name: Text, fields: List<Field> = [] }
pub data Field { line: Int, name: Text, value: Text }

// What a line of a file is, with its text if that's needed.
type LineRole = heading(Str) | field(Str) | commented_heading | ignored

// The nearest heading above a line, which is the only one that a field there can belong to.
type Owner = nobody | last_entry | commented_out(line: Int)

pub fn parse(text: Str) -> List<Entry> {
  var entries = List<Entry>(), owner = Owner.nobody
  for index, written in text.trim_prefix("\u{feff}").lines() {
    line = index + 1
    spaced = even_out_spaces(written)
    match classify(line, spaced) {
      :heading(content) => {
        entries.push(parse_heading(line, content))
        owner = :last_entry
      }
      :field(content) => match owner {
        :last_entry => entries[entries.size - 1].fields.push(parse_field(line, content))
        :nobody => fail Mistake { line, message: "a field needs a heading above it" }
        :commented_out(above) => fail Mistake {
          line,
          message: "this field's heading, on line {above}, is commented out",
        }
      }
      :commented_heading => owner = :commented_out(line)
      :ignored => {}
    }
  }

  entries
}

// Text that's pasted from a document often has no-break or thin spaces, which look like any other.
fn even_out_spaces(text: Str) -> Text {
  unicode.split_where(text, c => c == '\t' or unicode.category(c) is :space_separator).join(" ")
}

fn classify(line: Int, spaced: Str) -> LineRole {
  content = unicode.trim(spaced)
  refuse_control_characters(line, content)

  is_indented = spaced.starts_with(" ")
  if content.is_empty() {
    :ignored
  } else if content.starts_with("#") {
    if not is_indented and looks_like_heading(content) { :commented_heading } else { :ignored }
  } else if is_indented {
    :field(content)
  } else {
    :heading(content)
  }
}

// Names are printed in the report, where a control character could hide or forge a line. And an
// editor may end a comment at one, such as a lone CR, and show the rest as another line.
fn refuse_control_characters(line: Int, content: Str) {
  if content.chars.any(c => c.is_unsafe_to_print()) {
    fail Mistake { line, message: "the line has a control character" }
  }
}

const comment_marks = ascii_set("# ")

// Whether a trimmed comment reads like "# license MIT". Both files follow the same rule.
fn looks_like_heading(comment: Str) -> Bool {
  (word, name) = comment.trim_start_chars(comment_marks).cut(' ')
  Kind.from_name(word) is not none and name is not none
}

fn parse_heading(line: Int, content: Str) -> Entry {
  (word, rest) = content.cut(' ')
  if word.has(':') { fail Mistake { line, message: "a field has to be indented" } }
  name = rest else fail Mistake { line, message: "expected a name after '{word}'" }
  Entry { line, kind: Kind.from_name(word), name: unicode.trim(name) }
}

fn parse_field(line: Int, content: Str) -> Field {
  (name, some(value)) = content.cut(':')
    else fail Mistake { line, message: "an indented line has to be 'field: value'" }
  if value.is_empty() { fail Mistake { line, message: "'{name}' has no value" } }
  Field { line, name: unicode.trim(name), value: unicode.trim(value) }
}

// ## Reading an entry's fields

pub fn Entry.mistake(self, message: Str) -> Mistake { Mistake { line: @line, message } }
pub fn Field.mistake(self, message: Str) -> Mistake { Mistake { line: @line, message } }

// A misspelled field is refused, since skipping it could lose an inclusion or a conflict.
pub fn Entry.allow_only(self, names: [Str]) {
  if @fields.first_where(field => not names.has(field.name)) is some(stray) {
    fail stray.mistake("'{stray.name}' isn't one of this entry's fields: {names.join(", ")}")
  }
}

// Returns a field that has to be there exactly once.
pub fn Entry.single(self, name: Str) -> Field {
  match @fields.filter(field => field.name == name) {
    [] => fail @lacks(name)
    [only] => only
    [_, second, ..] => fail second.mistake("'{@name}' has a second '{name}' line")
  }
}

pub fn Entry.lacks(self, name: Str) -> Mistake { @mistake("'{@name}' has no '{name}' line") }

// Returns a Field for each item of a comma-separated list. Repeating a field adds to its list.
pub fn Entry.items(self, name: Str) -> List<Field> {
  var items = List<Field>()
  for field in @fields {
    if field.name != name { continue }
    for item in field.value.split(',') {
      value = unicode.trim(item)
      if value.is_empty() { fail field.mistake("the list has an empty item") }
      items.push(Field { line: field.line, name, value })
    }
  }

  items
}
