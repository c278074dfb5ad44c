// These tests run the real main on a simulated machine, as do those in end_to_end/.
import server/scenarios { CommandResult, run_command, write_file }

pub const example_parts: [u8] = embed "../example/components.txt"
pub const example_table: [u8] = embed "../example/table.txt"

// Runs the command on a new machine that has two files, `parts` and `table`.
pub fn run(
  arguments: Str,
  parts: [u8] = example_parts,
  lawyers_table: [u8] = example_table,
) -> CommandResult {
  var outcome: CommandResult? = none
  scenarios.run(main, autostart: false, () => {
    write_file("parts", parts)
    write_file("table", lawyers_table)
    outcome = run_command(arguments)
  })

  outcome else panic("the scene ran the command")
}

pub fn refused(message: Str) -> CommandResult {
  CommandResult { exit_code: 2, stderr: "license-check: {message}\n" }
}

// A list in which the product links one component, whose license is on line 5.
pub fn linking_glyphs(offer: Str) -> Text {
  "product lantern\n  linked: glyphs\n\ncomponent glyphs\n  license: {offer}\n"
}

// ## Reports

test "the report has a chain for each clash, and the alternatives that work" with scenarios {
  expect run("parts table MIT GPL-2.0-only GPL-3.0-only") == CommandResult {
    stdout: """
      Candidate licenses for lantern:
        MIT           blocked
        GPL-2.0-only  blocked
        GPL-3.0-only  works

      MIT is blocked by 1 component:
        glyphs, under GPL-2.0-only OR GPL-3.0-only
          GPL-2.0-only imposes gpl2-copyleft: release the whole work under GPL version 2
            lantern -linked-> renderer -copied-> glyphs
          GPL-3.0-only imposes gpl3-copyleft: release the whole work under GPL version 3
            lantern -linked-> renderer -copied-> glyphs

      GPL-2.0-only is blocked by 1 component:
        storage, under Apache-2.0 AND (MIT OR GPL-2.0-only)
          Apache-2.0 imposes patent-terms: accept the patent termination clause
            lantern -linked-> storage

      GPL-3.0-only works.
        Take these alternatives:
          renderer under MIT
          glyphs under GPL-3.0-only
          storage under Apache-2.0 AND MIT
        Meet these obligations:
          keep-notice: ship the copyright and license notices
            from renderer, glyphs, storage, runtime, tiny-json
          gpl3-copyleft: release the whole work under GPL version 3
            from glyphs
          patent-terms: accept the patent termination clause
            from storage

      """,
  }
}

test "a clash shows the shortest chain that carries it, and no license that could be avoided"
    with scenarios {
  parts = """
    product lantern
      build-only: codec
      linked: player, mixer
    component player
      license: MIT
      copied: mixer
    component mixer
      license: MIT
      copied: codec
      linked: player
    component codec
      license: (GPL-2.0-only OR MIT) AND GPL-3.0-only
    """
  expect run("parts table MIT", parts) == CommandResult {
    exit_code: 1,
    stdout: """
      Candidate licenses for lantern:
        MIT  blocked

      MIT is blocked by 1 component:
        codec, under (GPL-2.0-only OR MIT) AND GPL-3.0-only
          GPL-3.0-only imposes gpl3-copyleft: release the whole work under GPL version 3
            lantern -linked-> mixer -copied-> codec

      """,
  }
}

// ## Unknown licenses

test "an unknown license is reported even where the verdict doesn't depend on it" with scenarios {
  (offer, verdict) =
    each(("MIT OR Mystery", "MIT works"), ("GPL-3.0-only AND Mystery", "MIT is blocked"))
  printed = run("parts table MIT", linking_glyphs(offer)).stdout
  expect printed.contains(verdict)
  expect printed.contains("Unknown licenses, which the table doesn't have:\n  Mystery, in glyphs\n")
}

test "an unknown license or exception leaves a candidate undecided" with scenarios {
  parts = "product app\n build-only: tool\ncomponent tool\n license: Odd OR MIT WITH x OR Odd"
  expect run("parts table MIT", parts) == CommandResult {
    exit_code: 1,
    stdout: """
      Candidate licenses for app:
        MIT  undecided

      Unknown licenses, which the table doesn't have:
        Odd, in tool
        MIT WITH x, in tool

      MIT is undecided, because it depends on an unknown license in:
        tool, under Odd OR MIT WITH x OR Odd

      """,
  }
}

test "a name with punctuation is listed bare, but has parentheses beside an OR" with scenarios {
  parts = """
    product lantern
      build-only: packer
    component packer
      license: (Apache License, Version 2.0) OR MIT WITH Font-exception-2.0
    """
  expect run("parts table MIT", parts) == CommandResult {
    exit_code: 1,
    stdout: """
      Candidate licenses for lantern:
        MIT  undecided

      Unknown licenses, which the table doesn't have:
        Apache License, Version 2.0, in packer
        MIT WITH Font-exception-2.0, in packer

      MIT is undecided, because it depends on an unknown license in:
        packer, under (Apache License, Version 2.0) OR MIT WITH Font-exception-2.0

      """,
  }
}

// ## Exit codes

test "it exits with 1 if no candidate works" with scenarios {
  expect run("parts table MIT Apache-2.0").exit_code == 1
  expect run("parts table Mystery 'GPL-2.0-only WITH Classpath-exception-2.0'") == CommandResult {
    exit_code: 1,
    stdout: """
      Candidate licenses for lantern:
        Mystery                                    undecided
        GPL-2.0-only WITH Classpath-exception-2.0  undecided

      Mystery is undecided, because it's an unknown license.

      GPL-2.0-only WITH Classpath-exception-2.0 is undecided, because the table has no 'conflicts' line for it.

      """,
  }
}

test "it exits with 0 wherever the candidate that works is listed" with scenarios {
  candidates = each("gpl-3.0-only MIT Mystery", "MIT gpl-3.0-only Mystery", "MIT MIT gpl-3.0-only")
  expect run("parts table {candidates}").exit_code == 0
}

test "bad input gets a message and no report" with scenarios {
  expect run("parts lost MIT") == refused("lost: no such file or folder")
  expect run("table table MIT") == refused("table:3: expected 'product NAME'")
  expect run("parts parts MIT") == refused("parts:2: expected 'obligation NAME' or 'license NAME'")
  expect run("parts table 'A OR B'")
    == refused("candidate 'A OR B': expected a single license, with no AND or OR")
  expect run("parts table 'A\u{1b}'") == refused("a candidate has a control character")
  expect run("parts table").exit_code == 2
}

test "a component that no chain leads to is refused, even if it includes another" with scenarios {
  parts = """
    product lantern
      linked: parser
    component parser
      license: MIT
    component glyphs
      license: GPL-3.0-only
      linked: parser
    """
  expect run("parts table MIT", parts)
    == refused("parts:5: nothing in the product includes 'glyphs'")
}
