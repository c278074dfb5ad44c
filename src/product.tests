import ./helpers { refusal }

test "a component may be shared, listed late or part of a cycle" {
  product = parse("""
    product app
      linked: a, b
      build-only: a
    component a
      license: MIT OR ISC
      copied: b
    component b
      license: Zlib
      linked: a
    """)
  [app, a, b] = product.components else panic("three were listed")
  expect app.name == "app" and app.license is none
  expect app.includes.map(each => "{each.how.word} {each.child}")
    == ["linked 1", "linked 2", "build-only 1"]
  expect a.license == :one_of([:license("MIT"), :license("ISC")])
  expect a.includes == [Inclusion { how: :copied, child: 2 }]
  expect b.includes == [Inclusion { how: :linked, child: 1 }]
}

test "the product comes first, once, and has no license" {
  expect refusal(() => parse("product app")) == "accepted"
  text = each("", "component a")
  expect refusal(() => parse(text)) == "1: expected 'product NAME'"
  expect refusal(() => parse("product app\nproduct b")) == "2: expected 'component NAME'"
  expect refusal(() => parse("product app\n license: MIT"))
    == "2: 'license' isn't one of this entry's fields: copied, linked, build-only"
}

test "a mistake in a component is refused" {
  start = "product app\n linked: a\ncomponent a\n"
  expect refusal(() => parse(start)) == "3: 'a' has no 'license' line"
  expect refusal(() => parse("{start} license: MIT OR")) == "4: a license is missing"
  expect refusal(() => parse("{start} license: MIT\n copied: b")) == "5: no component is named 'b'"
  expect refusal(() => parse("{start}component a")) == "4: 'a' is listed twice"
  expect refusal(() => parse("{start}component b, c")) == "4: a name can't have a comma"
}

test "a component that the product doesn't lead to is refused" {
  expect refusal(() => parse("product app\ncomponent a\n license: MIT\n linked: a"))
    == "2: nothing in the product includes 'a'"
}

test "a name can't pass for a step of a chain" {
  name = each("a -copied-> b", "a -linked->", "-build-only-> b", "a -copied-\u{200b}> b")
  expect refusal(() => parse("product {name}")) == "1: a name can't have '->'"
  expect refusal(() => parse("product app\n linked: {name}\ncomponent {name}\n license: MIT"))
    == "3: a name can't have '->'"
}

expect refusal(() => parse("product tiny-json >= 2.0 <legacy>")) == "accepted"
