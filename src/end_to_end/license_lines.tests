// License lines that could be misread as offering a way around a clash.
import server/scenarios { CommandResult }
import /src/expression
import /src/main { linking_glyphs, refused, run }

test "a comment can't hide a clash" with scenarios {
  start = "product app\n linked: lib\ncomponent lib\n license: GPL-3.0-only"
  expect run("parts table MIT", "{start} // not BSD or MIT")
    == refused("parts:4: a comment needs a line of its own")
  expect run("parts table MIT", "{start} -- not BSD or MIT")
    == refused("parts:4: {expression.SyntaxError.doubtful_or.message}")

  hidden_link = start.replace(" linked:", " build-only: lib\n # note\r linked:")
  expect run("parts table MIT", hidden_link) == refused("parts:3: the line has a control character")
}

test "a license that's set off by punctuation can't be lost in an alternative" with scenarios {
  offer = each("MIT or Apache-2.0, and GPL-3.0-only", "MIT OR Apache-2.0; GPL-3.0-only")
  parts = linking_glyphs(offer)
  expect run("parts table MIT", parts)
    == refused("parts:5: {expression.SyntaxError.doubtful_or.message}")
}

test "'or later' isn't an alternative, so it can't hide a clash" with scenarios {
  parts = linking_glyphs("Apache-2.0 or later AND GPL-3.0-only")
  expect run("parts table MIT", parts) == CommandResult {
    exit_code: 1,
    stdout: """
      Candidate licenses for lantern:
        MIT  blocked

      Unknown licenses, which the table doesn't have:
        Apache-2.0 or later, in glyphs

      MIT is blocked by 1 component:
        glyphs, under Apache-2.0 or later AND GPL-3.0-only
          GPL-3.0-only imposes gpl3-copyleft: release the whole work under GPL version 3
            lantern -linked-> glyphs

      """,
  }
}

test "parentheses stop a name from being read like 'or later'" with scenarios {
  name = "MIT OR Higher Logic License"
  expect run("parts table '{name}'").stdout
    .ends_with("\n{name} is undecided, because it's an unknown license.\n")

  parts = linking_glyphs("MIT OR (Higher Logic License) AND GPL-3.0-only")
  expect run("parts table MIT", parts) == CommandResult {
    stdout: """
      Candidate licenses for lantern:
        MIT  works

      Unknown licenses, which the table doesn't have:
        Higher Logic License, in glyphs

      MIT works.
        Take these alternatives:
          glyphs under MIT
        Meet these obligations:
          keep-notice: ship the copyright and license notices
            from glyphs

      """,
  }
}
