// The lawyer's table, which is the only source of legal judgments.
import ./entries { Entry, Field }
import ./expression { License, is_same_license }
import ./product { How }
import ./routes { Passage, passes }

pub data Obligation { name: Text, meaning: Text, passage: Passage }

// What the table says about one license.
pub data Terms {
  name: License,
  // What a component under this license asks of those who include it.
  imposes: List<Obligation>,
  // The names of the obligations that a product under this license can't meet. It's none if the
  // lawyer hasn't said, which is not the same as having no conflicts.
  conflicts: Set<Text>?,
}

pub type Policy { terms_by_key: Map<Text, Terms> }
  claim every key, terms in @terms_by_key { key == terms.name.lower_ascii() }

// Returns none for an unknown license. The claims about verdicts call this too, so its own claims
// say what it finds without using keys.
pub fn Policy.terms(self, license: Str) -> read Terms? {
  claim if result is some(found) {
    is_same_license(found.name, license)
      and any _, listed in @terms_by_key { identical(listed, found) }
  }

  claim every _, listed in @terms_by_key {
    if is_same_license(listed.name, license) { result is some(found) and identical(found, listed) }
  }

  @terms_by_key.get(expression.key(license))
}

pub fn parse(text: Str) -> Policy {
  listed = entries.parse(text)
  if listed.first_where(entry => entry.kind is not some(:obligation | :license)) is some(stray) {
    fail stray.mistake("expected 'obligation NAME' or 'license NAME'")
  }

  var obligations = Map<Text, Obligation>()
  for entry in listed.filter(each => each.kind == :obligation) {
    if obligations.has(entry.name) { fail entry.mistake("'{entry.name}' is listed twice") }
    obligations[entry.name] = parse_obligation(entry)
  }

  var terms_by_key = Map<Text, Terms>()
  for entry in listed.filter(each => each.kind == :license) {
    terms = parse_terms(entry, obligations)
    key = expression.key(terms.name)
    if terms_by_key.has(key) { fail entry.mistake("'{entry.name}' is listed twice") }
    terms_by_key[key] = terms
  }

  Policy { terms_by_key }
}

// An empty list has to be spelled out, so that a forgotten line is never taken for a judgment.
const empty_list = "nothing"

// Returns none if the entry doesn't have the field.
fn parse_list(entry: Entry, field: Str) -> List<Field>? {
  items = entry.items(field)
  if items.is_empty() { return none }
  if items is [only] and only.value == empty_list { return List<Field>() }
  items
}

fn parse_obligation(entry: Entry) -> Obligation {
  entry.allow_only(["means", "passes"])
  if entry.name.has(',') or entry.name == empty_list {
    fail entry.mistake("an obligation can't be named '{entry.name}'")
  }

  items = parse_list(entry, "passes") else fail entry.lacks("passes")
  passage = parse_passage(items)
  Obligation { name: entry.name, meaning: entry.single("means").value, passage }
}

fn parse_passage(items: [Field]) -> Passage {
  // An obligation passes through a kind of inclusion exactly if the table lists that kind.
  claim if succeeds {
    every how: How {
      passes(result, how) == items.any(item => item.value == how.word)
    }
  }

  hows = items.map(item => parse_how(item))
  Passage {
    copied: hows.has(:copied),
    linked: hows.has(:linked),
    build_only: hows.has(:build_only),
  }
}

fn parse_how(item: Field) -> How {
  How.all.first_where(how => how.word == item.value)
    else fail item.mistake("'{item.value}' isn't copied, linked or build-only")
}

fn parse_terms(entry: Entry, obligations: Map<Text, Obligation>) -> Terms {
  entry.allow_only(["imposes", "conflicts"])
  name = expression.parse_license(entry.name) catch e { fail entry.mistake(e.message) }
  imposed = parse_list(entry, "imposes") else fail entry.lacks("imposes")
  var terms = Terms { name, imposes: look_up(imposed, obligations).values(), conflicts: none }
  if parse_list(entry, "conflicts") is some(conflicting) {
    terms.conflicts = Set.of(look_up(conflicting, obligations).keys())
  }

  terms
}

// Returns the obligations that a list names.
fn look_up(items: [Field], obligations: Map<Text, Obligation>) -> Map<Text, Obligation> {
  var named = Map<Text, Obligation>()
  for item in items {
    named[item.value] =
      obligations.get(item.value) else fail item.mistake("no obligation is named '{item.value}'")
  }

  named
}
