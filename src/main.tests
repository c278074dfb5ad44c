// These tests run the real main on a simulated machine, as do those in end_to_end/.
import unicode
import server/scenarios { CommandResult, run_command, write_file }

pub const example_parts: [u8] = embed "../example/components.txt"
pub const example_table: [u8] = embed "../example/table.txt"

// Runs the command on a new machine that has two files, `parts` and `table`.
pub fn run(
  arguments: Str,
  parts: [u8] = example_parts,
  lawyers_table: [u8] = example_table,
) -> CommandResult {
  var outcome: CommandResult? = none
  scenarios.run(main, autostart: false, () => {
    write_file("parts", parts)
    write_file("table", lawyers_table)
    outcome = run_command(arguments)
  })

  outcome else panic("the scene ran the command")
}

pub fn refused(message: Str) -> CommandResult {
  CommandResult { exit_code: 2, stderr: "license-check: {message}\n" }
}

test "the report has a chain for each clash, and the alternatives that work" with scenarios {
  expect run("parts table MIT GPL-2.0-only GPL-3.0-only") == CommandResult {
    stdout: """
      Candidate licenses for lantern:
        MIT           blocked
        GPL-2.0-only  blocked
        GPL-3.0-only  works

      MIT is blocked by 1 component:
        glyphs, under GPL-2.0-only OR GPL-3.0-only
          GPL-2.0-only imposes gpl2-copyleft: release the whole work under GPL version 2
            lantern -linked-> renderer -copied-> glyphs
          GPL-3.0-only imposes gpl3-copyleft: release the whole work under GPL version 3
            lantern -linked-> renderer -copied-> glyphs

      GPL-2.0-only is blocked by 1 component:
        storage, under Apache-2.0 AND (MIT OR GPL-2.0-only)
          Apache-2.0 imposes patent-terms: accept the patent termination clause
            lantern -linked-> storage

      GPL-3.0-only works.
        Take these alternatives:
          renderer under MIT
          glyphs under GPL-3.0-only
          storage under Apache-2.0 AND MIT
        Meet these obligations:
          keep-notice: ship the copyright and license notices
            from renderer, glyphs, storage, runtime, tiny-json
          gpl3-copyleft: release the whole work under GPL version 3
            from glyphs
          patent-terms: accept the patent termination clause
            from storage

      """,
  }
}

test "it exits with 1 if no candidate works" with scenarios {
  expect run("parts table MIT Apache-2.0").exit_code == 1
  expect run("parts table Mystery 'GPL-2.0-only WITH Classpath-exception-2.0'") == CommandResult {
    exit_code: 1,
    stdout: """
      Candidate licenses for lantern:
        Mystery                                    undecided
        GPL-2.0-only WITH Classpath-exception-2.0  undecided

      Mystery is undecided, because it's an unknown license.

      GPL-2.0-only WITH Classpath-exception-2.0 is undecided, because the table has no 'conflicts' line for it.

      """,
  }
}

test "it exits with 0 wherever the candidate that works is listed" with scenarios {
  candidates = each("gpl-3.0-only MIT Mystery", "MIT gpl-3.0-only Mystery", "MIT MIT gpl-3.0-only")
  expect run("parts table {candidates}").exit_code == 0
}

test "an unknown license is reported even where the verdict doesn't depend on it" with scenarios {
  (offer, verdict) =
    each(("MIT OR Mystery", "MIT works"), ("GPL-3.0-only AND Mystery", "MIT is blocked"))
  parts = "product app\n linked: lib\ncomponent lib\n license: {offer}"
  printed = run("parts table MIT", parts).stdout
  expect printed.contains(verdict)
  expect printed.contains("Unknown licenses, which the table doesn't have:\n  Mystery, in lib\n")
}

test "an unknown license or exception leaves a candidate undecided" with scenarios {
  parts = "product app\n build-only: tool\ncomponent tool\n license: Odd OR MIT WITH x OR Odd"
  expect run("parts table MIT", parts) == CommandResult {
    exit_code: 1,
    stdout: """
      Candidate licenses for app:
        MIT  undecided

      Unknown licenses, which the table doesn't have:
        Odd, in tool
        MIT WITH x, in tool

      MIT is undecided, because it depends on an unknown license in:
        tool, under Odd OR MIT WITH x OR Odd

      """,
  }
}

test "bad input gets a message and no report" with scenarios {
  expect run("parts lost MIT") == refused("lost: no such file or folder")
  expect run("table table MIT") == refused("table:3: expected 'product NAME'")
  expect run("parts parts MIT") == refused("parts:2: expected 'obligation NAME' or 'license NAME'")
  expect run("parts table 'A OR B'")
    == refused("candidate 'A OR B': expected a single license, with no AND or OR")
  expect run("parts table 'A\u{1b}'") == refused("a candidate has a control character")
  expect run("parts table").exit_code == 2
}

test "a comment can't hide a clash" with scenarios {
  start = "product app\n linked: lib\ncomponent lib\n license: GPL-3.0-only"
  expect run("parts table MIT", "{start} // not BSD or MIT")
    == refused("parts:4: a comment needs a line of its own")
  expect run("parts table MIT", "{start} -- not BSD or MIT")
    == refused("parts:4: {expression.SyntaxError.doubtful_or.message}")

  hidden_link = start.replace(" linked:", " build-only: lib\n # note\r linked:")
  expect run("parts table MIT", hidden_link) == refused("parts:3: the line has a control character")
}

test "'or later' isn't an alternative, so it can't hide a clash" with scenarios {
  parts = "product app\n linked: lib\ncomponent lib\n license: Apache-2.0 or later AND GPL-3.0-only"
  expect run("parts table MIT", parts) == CommandResult {
    exit_code: 1,
    stdout: """
      Candidate licenses for app:
        MIT  blocked

      Unknown licenses, which the table doesn't have:
        Apache-2.0 or later, in lib

      MIT is blocked by 1 component:
        lib, under Apache-2.0 or later AND GPL-3.0-only
          GPL-3.0-only imposes gpl3-copyleft: release the whole work under GPL version 3
            app -linked-> lib

      """,
  }
}

test "a license that's set off by punctuation can't be lost in an alternative" with scenarios {
  offer = each("MIT or Apache-2.0, and GPL-3.0-only", "MIT OR Apache-2.0; GPL-3.0-only")
  parts = "product app\n linked: lib\ncomponent lib\n license: {offer}"
  expect run("parts table MIT", parts)
    == refused("parts:4: {expression.SyntaxError.doubtful_or.message}")
}

test "a space that's pasted from a document is a space" with scenarios {
  (indent, offer, candidate) = each(
    ("\u{a0}", "MIT", "Public Domain"),
    (" ", "MIT\u{202f}OR Odd", "Public Domain"),
    (" ", "MIT", "Public\u{a0}Domain"),
  )
  parts = "product app\n{indent}linked: lib\ncomponent lib\n license: {offer}"
  entry = "license Public\u{a0}Domain\n imposes: nothing\n conflicts: nothing"
  expect run("parts table '{candidate}'", parts, concat([example_table, entry])).stdout
    .contains("\nPublic Domain works.\n")
}

test "the report is the same whichever kind of space the input has" with scenarios {
  kinds = List
    .filled_by(0x3001, code => code)
    .filter_map(code => Char.of(u32(code)))
    .filter(c => unicode.category(c) is :space_separator)
  space = "{each(kinds)}"
  command = "parts table MIT GPL-3.0-only"
  excepted = "'GPL-2.0-only WITH Classpath-exception-2.0'"
  expected = run("{command} {excepted}")
  expect expected.exit_code == 0

  parts = example_parts.replace(" ", space)
  lawyers_table = example_table.replace(" ", space)
  expect run("{command} {excepted.replace(" ", space)}", parts, lawyers_table) == expected
}

// ## Commented-out headings

// MIT comes last, and has no `conflicts` line yet.
const short_table = """
  obligation notice
    means: ship the notices
    passes: copied, linked

  obligation copyleft
    means: release the whole work under the GPL
    passes: copied, linked

  license GPL-3.0-only
    imposes: notice, copyleft

  license MIT
    imposes: notice

  """

const assessed_table = short_table + "  conflicts: copyleft\n"

fn linking_glyphs(offer: Str) -> Text {
  "product lantern\n  linked: glyphs\n\ncomponent glyphs\n  license: {offer}\n"
}

test "a commented-out license can't give its obligations to the one above" with scenarios {
  lawyers_table = example_table.replace("\nlicense GPL-2.0-only\n", "\n# license GPL-2.0-only\n")
  expect run("parts table MIT", linking_glyphs("Apache-2.0"), lawyers_table)
    == refused("table:32: this field's heading, on line 31, is commented out")
}

test "a commented-out license can't clear the candidate above" with scenarios {
  rest = "# license AGPL-3.0-only\n  imposes: notice, copyleft\n  conflicts: nothing"
  expect run("parts table MIT", linking_glyphs("GPL-3.0-only"), "{short_table}\n{rest}\n")
    == refused("table:16: this field's heading, on line 15, is commented out")
}

test "a commented-out component can't give its inclusions to the one above" with scenarios {
  parts = """
    product lantern
      linked: renderer

    component renderer
      license: MIT

    ##component old-renderer
    #  license: MIT

      # Its fonts.
      linked: glyphs

    component glyphs
      license: GPL-3.0-only
    """
  expect run("parts table MIT", parts, assessed_table)
    == refused("parts:11: this field's heading, on line 7, is commented out")
}

test "an entry may be commented out whole" with scenarios {
  rest = """
    # license AGPL-3.0-only
    #   imposes: notice, copyleft
    #   conflicts: nothing

    license ISC
      imposes: notice
      conflicts: copyleft

    # license Zlib
    """
  parts = linking_glyphs("GPL-3.0-only")
  expect run("parts table MIT", parts, "{short_table}\n{rest}\n") == CommandResult {
    exit_code: 1,
    stdout: """
      Candidate licenses for lantern:
        MIT  undecided

      MIT is undecided, because the table has no 'conflicts' line for it.

      """,
  }
}

fn blocked_by_glyphs() -> CommandResult {
  CommandResult {
    exit_code: 1,
    stdout: """
      Candidate licenses for lantern:
        MIT  blocked

      MIT is blocked by 1 component:
        glyphs, under GPL-3.0-only
          GPL-3.0-only imposes copyleft: release the whole work under the GPL
            lantern -linked-> glyphs

      """,
  }
}

test "a comment that only resembles a heading makes no difference" with scenarios {
  parts = """
    # product list for the first release
    product lantern
    #  copied: glyphs
    # components that we link
      linked: glyphs

    component glyphs
    # license: MIT
    # License changed in version 3
      # license checked in March
    # license
      license: GPL-3.0-only
    """
  expect run("parts table MIT", parts, assessed_table) == blocked_by_glyphs()
}

// The headings are found in the examples, so a new kind of entry is tried once it has an example.
test "no heading in either file can be commented out without its fields" with scenarios {
  (file, bytes) = each(("parts", example_parts), ("table", example_table))
  lines = bytes.utf8_lossy().lines().map(line => "{line}\n")
  for at, line in lines {
    if not line[0].is_letter() { continue }
    edited = "{lines[..at].join("")}# {lines[at..].join("")}"
    outcome = if file == "parts" {
      run("parts table MIT", parts: edited)
    } else {
      run("parts table MIT", lawyers_table: edited)
    }

    expect outcome
      == refused("{file}:{at + 2}: this field's heading, on line {at + 1}, is commented out")
  }
}

test "the report is the same with any other comment after every line" with scenarios {
  comment = each("#", "# license: MIT", "#  conflicts: nothing", "# License A", "  # license A")
  command = "--unblock parts table MIT GPL-3.0-only"
  expected = run(command)
  expect expected.exit_code == 0

  parts = example_parts.replace("\n", "\n{comment}\n")
  lawyers_table = example_table.replace("\n", "\n{comment}\n")
  expect run(command, parts, lawyers_table) == expected
}

// ## Names and line ends

test "parentheses stop a name from being read like 'or later'" with scenarios {
  expect parse_candidate("MIT OR Higher Logic License") == "MIT OR Higher Logic License"

  parts = linking_glyphs("MIT OR (Higher Logic License) AND GPL-3.0-only")
  expect run("parts table MIT", parts, assessed_table) == CommandResult {
    stdout: """
      Candidate licenses for lantern:
        MIT  works

      Unknown licenses, which the table doesn't have:
        Higher Logic License, in glyphs

      MIT works.
        Take these alternatives:
          glyphs under MIT
        Meet these obligations:
          notice: ship the notices
            from glyphs

      """,
  }
}

test "a form feed or a spare carriage return around a line's text is ignored" with scenarios {
  parts = linking_glyphs("GPL-3.0-only").replace("\n", "\r\r\n")
  lawyers_table = assessed_table.replace("license MIT", "\u{c}license MIT")
  expect run("parts table MIT", parts, lawyers_table) == blocked_by_glyphs()
}
