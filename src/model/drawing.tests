// Draws random products, tables and command lines for the model.
import random
import ./world { Edge, Offer, World, as_reported, combined, kinds }

pub const obligation_names = ["o1", "o2", "o3"]

// The model keeps these names in capitals, and the files spell them in any case.
const known_licenses = ["A", "B", "CC D-1.0", "A WITH X", "B OR LATER"]
const unknown_licenses = ["U", "A+", "B WITH X", "A OR ANY NEWER VERSION", "B AND UP WITH X"]

// ## Worlds

pub fn random_world(seed: u64) -> World {
  var rng = random.new(seed), world = World {}
  for name in obligation_names { world.passes[name] = pick_some(edit rng, kinds) }
  for name in known_licenses {
    world.headings.push(in_any_case(edit rng, name))
    world.imposes[name] = pick_some(edit rng, obligation_names)
    if rng.below(6) > 0 {
      world.conflicts[name] = pick_some(edit rng, obligation_names)
    }

    world.candidates.push(in_any_case(edit rng, name))
  }

  if rng.below(2) == 0 { world.candidates.push(pick(edit rng, unknown_licenses)) }
  rng.shuffle(edit world.candidates)

  // Each component has an earlier parent. Any others make diamonds, shortcuts and cycles.
  all_names = ["app", "p", "q", "r", "s", "t", "u"]
  names = all_names[..1 + rng.below(all_names.size)]
  for at in 1..names.size {
    child = names[at]
    world.offers[child] = random_offer(edit rng, 3)
    world.edges.push(Edge {
      parent: pick(edit rng, names[..at]),
      kind: pick(edit rng, kinds),
      child,
    })

    for _ in 0..rng.below(3) {
      world.edges.push(Edge { parent: pick(edit rng, names), kind: pick(edit rng, kinds), child })
    }
  }

  world
}

// A plan turns on the product's own inclusions, so there are more, with repeats and cycles.
pub fn random_world_to_unblock(seed: u64) -> World {
  var world = random_world(seed), rng = random.new(~seed)
  names = ["app"] + world.offers.keys()
  for _ in 0..rng.below(6) {
    other = names[rng.below(names.size)]
    (parent, child) = if rng.below(5) == 0 { (other, names[0]) } else { (names[0], other) }
    world.edges.push(Edge { parent, kind: pick(edit rng, kinds), child })
  }

  rng.shuffle(edit world.edges)
  world
}

// Up to four licenses are preferred, in any case and with repeats.
pub fn with_preferences(take world: World, seed: u64) -> World {
  var rng = random.new(seed +% 1)
  for _ in 0..=rng.below(4) {
    name = pick(edit rng, known_licenses)
    world.preferred.push(in_any_case(edit rng, name))
  }

  world
}

// ## Expressions

fn random_offer(edit rng: random.Rng, depth: Int) -> Offer {
  offer = if depth == 0 or rng.below(3) == 0 {
    random_license(edit rng)
  } else {
    random_pair(edit rng, depth - 1)
  }

  if rng.below(5) == 0 { offer.in_parentheses() } else { offer }
}

fn random_license(edit rng: random.Rng) -> Offer {
  name = if rng.below(8) == 0 {
    pick(edit rng, unknown_licenses)
  } else {
    pick(edit rng, known_licenses)
  }

  text = in_any_case(edit rng, name)
  Offer { text, alternatives: [[as_reported(text)]] }
}

fn random_pair(edit rng: random.Rng, depth: Int) -> Offer {
  left = random_offer(edit rng, depth)
  right = random_offer(edit rng, depth)
  if rng.below(2) == 0 {
    return Offer {
      text: "{left.text} {in_any_case(edit rng, "OR")} {right.text}",
      alternatives: left.alternatives + right.alternatives,
      is_bare_choice: true,
      shape: :options(left.as_options() + right.as_options()),
    }
  }

  Offer {
    text: "{left.as_factor()} {in_any_case(edit rng, "AND")} {right.as_factor()}",
    alternatives: combined(left.alternatives, right.alternatives),
    shape: :factors([left, right]),
  }
}

fn Offer.in_parentheses(self) -> Offer {
  Offer { ..self, text: "({@text})", is_bare_choice: false }
}

fn Offer.as_options(self) -> List<Offer> {
  if @shape is :options(options) { options } else { [self] }
}

// An OR only needs parentheses inside an AND.
fn Offer.as_factor(self) -> Text {
  if @is_bare_choice { "({@text})" } else { @text }
}

// ## Words

fn pick(edit rng: random.Rng, words: [Str]) -> Text { words[rng.below(words.size)] }

fn pick_some(edit rng: random.Rng, words: [Str]) -> List<Text> {
  var picked = List<Text>()
  for word in words {
    if rng.below(2) == 0 { picked.push(word) }
  }

  picked
}

fn in_any_case(edit rng: random.Rng, text: Str) -> Text {
  var out = ""
  for letter in text.bytes {
    out.push(if rng.below(3) == 0 { letter.lower_ascii() } else { letter })
  }

  out
}
