// The component list: a product, its components, and how each one is included.
import graph
import unicode
import ./entries { Entry, Kind }
import ./expression { Expression }

pub table How | word: Str {
  copied      | "copied"
  linked      | "linked"
  build_only  | "build-only"
}

// A position in a Product's components.
pub type Id = Size

// The components are in the order of the list, and none is repeated.
pub spec fn is_in_order(ids: [Id]) -> Bool {
  every later in 0..ids.size {
    every earlier in 0..later { ids[earlier] < ids[later] }
  }
}

// The product's own code is the first component.
pub const root: Id = 0

pub data Inclusion { how: How, child: Id }

pub data Component {
  name: Text,
  // It's none for the product itself, and for a component that a plan has retired. Neither has a
  // say in a verdict.
  license: Expression?,
  includes: List<Inclusion>,
}

// Components may be shared, and may include each other in a cycle.
pub type Product { pub readonly components: List<Component> }
  where components.size > 0,
    every parent in components {
      every inclusion in parent.includes { inclusion.child < components.size }
    }

// Replaces the product's own inclusions. That may leave components that no chain leads to.
// allow(slow-guard): a search of every inclusion follows each call, and costs more than the check.
pub fn Product.set_own(edit self, take own: List<Inclusion>) {
  proved require @can_include(own)
  claim @differs_only_in_own(old self) and @own() == old own

  @components[root].includes = own
}

pub fn Product.own(self) -> [Inclusion] { @components[root].includes }

pub spec fn Product.can_include(self, own: [Inclusion]) -> Bool {
  every inclusion in own { inclusion.child < @components.size }
}

pub spec fn Product.differs_only_in_own(self, other: Product) -> Bool {
  @components.size == other.components.size and every id, component in @components {
    component.license == other.components[id].license
      and (id == root or component.includes == other.components[id].includes)
  }
}

// Takes a component that no chain leads to out of every verdict. It keeps its name and its place,
// so that an Id means the same before and after.
pub fn Product.retire(edit self, id: Id) {
  require id < @components.size

  @components[id].license = none
}

pub fn parse(text: Str) -> Product {
  listed = entries.parse(text)
  ids = assign_ids(listed)
  product = Product { components: listed.map(entry => parse_component(entry, ids)) }

  // A forgotten inclusion would otherwise make a blocked candidate seem to work.
  if product.find_stray() is some(id) {
    fail listed[id].mistake("nothing in the product includes '{listed[id].name}'")
  }

  product
}

fn assign_ids(listed: [Entry]) -> Map<Text, Id> {
  if listed.is_empty() {
    fail entries.Mistake { line: 1, message: "expected 'product NAME'" }
  }

  var ids = Map<Text, Id>()
  for id, entry in listed {
    kind = if id == root { Kind.product } else { Kind.component }
    if entry.kind != kind { fail entry.mistake("expected '{kind.name} NAME'") }
    if entry.name.has(',') { fail entry.mistake("a name can't have a comma") }
    if shows_arrow(entry.name) { fail entry.mistake("a name can't have '->'") }
    if ids.has(entry.name) { fail entry.mistake("'{entry.name}' is listed twice") }
    ids[entry.name] = id
  }

  ids
}

// A chain is printed with arrows, so one in a name would read as an inclusion that nobody declared.
fn shows_arrow(name: Str) -> Bool {
  var previous: Char = ' '
  for c in name.chars {
    if previous == '-' and c == '>' { return true }
    if not unicode.is_default_ignorable(c) { previous = c }  // An invisible one doesn't part them.
  }

  false
}

fn parse_component(entry: Entry, ids: Map<Text, Id>) -> Component {
  has_license = entry.kind == :component
  var fields = How.all.map(how => how.word)
  if has_license { fields.push("license") }
  entry.allow_only(fields)

  Component {
    name: entry.name,
    license: if has_license { parse_license(entry.single("license")) } else { none },
    includes: parse_inclusions(entry, ids),
  }
}

fn parse_license(field: entries.Field) -> Expression {
  expression.parse(field.value) catch e { fail field.mistake(e.message) }
}

fn parse_inclusions(entry: Entry, ids: Map<Text, Id>) -> List<Inclusion> {
  var includes = List<Inclusion>()
  for how in How.all {
    for item in entry.items(how.word) {
      child = ids.get(item.value) else fail item.mistake("no component is named '{item.value}'")
      includes.push(Inclusion { how, child })
    }
  }

  includes
}

// Returns the first component that no chain of inclusions leads to.
fn Product.find_stray(self) -> Id? {
  inclusions = graph.Graph.of(@components, (edges, parent) => {
    for inclusion in parent.includes { edges.add(inclusion.child) }
  })

  inclusions.reached([root]).find(false)
}
