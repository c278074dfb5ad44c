const sample = """
  product app
    copied: a
    linked: c
  component a
    license: MIT
    copied: b
    build-only: d
  component b
    license: MIT
    copied: a, c
  component c
    license: MIT
  component d
    license: MIT
  """

fn chain_to(name: Str, passage: Passage) -> Text? {
  routes = Routes(product.parse(sample))
  components = routes.product.components
  id = components.find_where(each => each.name == name) else panic("it's in the sample")
  if not routes.reaches(passage, id) { return none }
  chain = routes.chain(passage, id)
  chain.map(step => "{step.how.word} {components[step.child].name}").join(", ")
}

test "the chain is the shortest one that the obligation can pass" {
  expect chain_to("c", Passage { copied: true, linked: true }) == "linked c"
  expect chain_to("c", Passage { copied: true }) == "copied a, copied b, copied c"
  expect chain_to("c", Passage {}) is none
}

test "one step that can't be passed stops an obligation, wherever it is" {
  expect chain_to("d", Passage { copied: true, linked: true }) is none
  expect chain_to("d", Passage { linked: true, build_only: true }) is none
  expect chain_to("d", Passage { copied: true, build_only: true }) == "copied a, build-only d"
}

test "every passage is searched" {
  passage = Passage {
    copied: each(false, true),
    linked: each(false, true),
    build_only: each(false, true),
  }

  expect (chain_to("c", passage) is not none) == (passage.copied or passage.linked)
}
