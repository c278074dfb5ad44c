import ./helpers { refusal }

const sample = """
  license Open
    imposes: nothing
    conflicts: share
  license Shared
    imposes: share, notice, share
    conflicts: nothing
  license Shared with Linking
    imposes: notice
  obligation share
    means: share alike
    passes: copied, build-only
  obligation notice
    means: keep the notice
    passes: nothing
  """

fn terms_of(license: Str) -> Terms {
  parse(sample).terms(license) else panic("it's in the sample")
}

test "a license has the obligations that the table gives it" {
  expect terms_of("Open").imposes.is_empty()
  expect terms_of("Shared").imposes == [
    Obligation {
      name: "share",
      meaning: "share alike",
      passage: Passage { copied: true, build_only: true },
    },
    Obligation { name: "notice", meaning: "keep the notice", passage: Passage {} },
  ]
}

test "having no conflicts differs from not being assessed" {
  expect terms_of("Open").conflicts is some(names) and names.keys() == ["share"]
  expect terms_of("Shared").conflicts == Set<Text>()
  expect terms_of("Shared WITH Linking").conflicts is none
}

test "a name matches in any case, and nothing else is guessed" {
  expect terms_of("SHARED WITH linking").name == "Shared WITH Linking"
  expect parse(sample).terms(each("MIT", "Shared+", "Open WITH Linking", "Linking")) is none
}

test "a mistake in an obligation is refused" {
  start = "obligation o\n means: x\n"
  expect refusal(() => parse("duty o")) == "1: expected 'obligation NAME' or 'license NAME'"
  expect refusal(() => parse(start)) == "1: 'o' has no 'passes' line"
  expect refusal(() => parse("obligation o\n passes: linked")) == "1: 'o' has no 'means' line"
  expect refusal(() => parse("{start} passes: static"))
    == "3: 'static' isn't copied, linked or build-only"
  expect refusal(() => parse("{start} passes: linked\nobligation o")) == "4: 'o' is listed twice"
  expect refusal(() => parse("obligation nothing")) == "1: an obligation can't be named 'nothing'"
}

test "a mistake in a license is refused" {
  start = "license A\n imposes: nothing\n"
  expect refusal(() => parse("license A")) == "1: 'A' has no 'imposes' line"
  expect refusal(() => parse("license A OR B")) == "1: expected a single license, with no AND or OR"
  expect refusal(() => parse("license A\n imposes: o")) == "2: no obligation is named 'o'"
  expect refusal(() => parse("{start} conflicts: o")) == "3: no obligation is named 'o'"
  expect refusal(() => parse("{start} conflict: o"))
    == "3: 'conflict' isn't one of this entry's fields: imposes, conflicts"
  expect refusal(() => parse("{start}license a\n imposes: nothing")) == "3: 'a' is listed twice"
}
