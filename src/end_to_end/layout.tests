// Spaces, line ends and comments, which follow the same rules in both files.
import unicode
import server/scenarios { CommandResult }
import /src/main { example_parts, example_table, linking_glyphs, refused, run }

// MIT comes last, and has no `conflicts` line yet.
const short_table = """
  obligation notice
    means: ship the notices
    passes: copied, linked

  obligation copyleft
    means: release the whole work under the GPL
    passes: copied, linked

  license GPL-3.0-only
    imposes: notice, copyleft

  license MIT
    imposes: notice

  """

const assessed_table = short_table + "  conflicts: copyleft\n"

fn blocked_by_glyphs() -> CommandResult {
  CommandResult {
    exit_code: 1,
    stdout: """
      Candidate licenses for lantern:
        MIT  blocked

      MIT is blocked by 1 component:
        glyphs, under GPL-3.0-only
          GPL-3.0-only imposes copyleft: release the whole work under the GPL
            lantern -linked-> glyphs

      """,
  }
}

// ## Spaces and line ends

test "a space that's pasted from a document is a space" with scenarios {
  (indent, offer, candidate) = each(
    ("\u{a0}", "MIT", "Public Domain"),
    (" ", "MIT\u{202f}OR Odd", "Public Domain"),
    (" ", "MIT", "Public\u{a0}Domain"),
  )
  parts = "product app\n{indent}linked: lib\ncomponent lib\n license: {offer}"
  entry = "license Public\u{a0}Domain\n imposes: nothing\n conflicts: nothing"
  expect run("parts table '{candidate}'", parts, concat([example_table, entry])).stdout
    .contains("\nPublic Domain works.\n")
}

test "the report is the same whichever kind of space the input has" with scenarios {
  kinds = List
    .filled_by(0x3001, code => code)
    .filter_map(code => Char.of(u32(code)))
    .filter(c => unicode.category(c) is :space_separator)
  space = "{each(kinds)}"
  command = "parts table MIT GPL-3.0-only"
  excepted = "'GPL-2.0-only WITH Classpath-exception-2.0'"
  expected = run("{command} {excepted}")
  expect expected.exit_code == 0

  parts = example_parts.replace(" ", space)
  lawyers_table = example_table.replace(" ", space)
  expect run("{command} {excepted.replace(" ", space)}", parts, lawyers_table) == expected
}

test "a form feed or a spare carriage return around a line's text is ignored" with scenarios {
  parts = linking_glyphs("GPL-3.0-only").replace("\n", "\r\r\n")
  lawyers_table = assessed_table.replace("license MIT", "\u{c}license MIT")
  expect run("parts table MIT", parts, lawyers_table) == blocked_by_glyphs()
}

// ## Commented-out headings

test "a commented-out license can't give its obligations to the one above" with scenarios {
  lawyers_table = example_table.replace("\nlicense GPL-2.0-only\n", "\n# license GPL-2.0-only\n")
  expect run("parts table MIT", linking_glyphs("Apache-2.0"), lawyers_table)
    == refused("table:32: this field's heading, on line 31, is commented out")
}

test "a commented-out license can't clear the candidate above" with scenarios {
  rest = "# license AGPL-3.0-only\n  imposes: notice, copyleft\n  conflicts: nothing"
  expect run("parts table MIT", linking_glyphs("GPL-3.0-only"), "{short_table}\n{rest}\n")
    == refused("table:16: this field's heading, on line 15, is commented out")
}

test "a commented-out component can't give its inclusions to the one above" with scenarios {
  parts = """
    product lantern
      linked: renderer

    component renderer
      license: MIT

    ##component old-renderer
    #  license: MIT

      # Its fonts.
      linked: glyphs

    component glyphs
      license: GPL-3.0-only
    """
  expect run("parts table MIT", parts, assessed_table)
    == refused("parts:11: this field's heading, on line 7, is commented out")
}

// The headings are found in the examples, so a new kind of entry is tried once it has an example.
test "no heading in either file can be commented out without its fields" with scenarios {
  (file, bytes) = each(("parts", example_parts), ("table", example_table))
  lines = bytes.utf8_lossy().lines().map(line => "{line}\n")
  for at, line in lines {
    if not line[0].is_letter() { continue }
    edited = "{lines[..at].join("")}# {lines[at..].join("")}"
    outcome = if file == "parts" {
      run("parts table MIT", parts: edited)
    } else {
      run("parts table MIT", lawyers_table: edited)
    }

    expect outcome
      == refused("{file}:{at + 2}: this field's heading, on line {at + 1}, is commented out")
  }
}

test "an entry may be commented out whole" with scenarios {
  rest = """
    # license AGPL-3.0-only
    #   imposes: notice, copyleft
    #   conflicts: nothing

    license ISC
      imposes: notice
      conflicts: copyleft

    # license Zlib
    """
  parts = linking_glyphs("GPL-3.0-only")
  expect run("parts table MIT", parts, "{short_table}\n{rest}\n") == CommandResult {
    exit_code: 1,
    stdout: """
      Candidate licenses for lantern:
        MIT  undecided

      MIT is undecided, because the table has no 'conflicts' line for it.

      """,
  }
}

// ## Other comments

test "a comment that only resembles a heading makes no difference" with scenarios {
  parts = """
    # product list for the first release
    product lantern
    #  copied: glyphs
    # components that we link
      linked: glyphs

    component glyphs
    # license: MIT
    # License changed in version 3
      # license checked in March
    # license
      license: GPL-3.0-only
    """
  expect run("parts table MIT", parts, assessed_table) == blocked_by_glyphs()
}

test "the report is the same with any other comment after every line" with scenarios {
  comment = each("#", "# license: MIT", "#  conflicts: nothing", "# License A", "  # license A")
  command = "--unblock parts table MIT GPL-3.0-only"
  expected = run(command)
  expect expected.exit_code == 0

  parts = example_parts.replace("\n", "\n{comment}\n")
  lawyers_table = example_table.replace("\n", "\n{comment}\n")
  expect run(command, parts, lawyers_table) == expected
}
