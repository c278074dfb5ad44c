// The plans that --unblock adds to a report.
import server/scenarios { CommandResult }
import /src/main { run }

// ## Where a plan goes

test "a plan follows a blocked candidate's section" with scenarios {
  expect run("--unblock parts table MIT GPL-3.0-only") == CommandResult {
    stdout: """
      Candidate licenses for lantern:
        MIT           blocked
        GPL-3.0-only  works

      MIT is blocked by 1 component:
        glyphs, under GPL-2.0-only OR GPL-3.0-only
          GPL-2.0-only imposes gpl2-copyleft: release the whole work under GPL version 2
            lantern -linked-> renderer -copied-> glyphs
          GPL-3.0-only imposes gpl3-copyleft: release the whole work under GPL version 3
            lantern -linked-> renderer -copied-> glyphs

      To unblock MIT, make 1 change:
        drop lantern -linked-> renderer
          because of glyphs
        No longer in the product: renderer, glyphs

      With these changes, MIT would work.
        Take these alternatives:
          storage under Apache-2.0 AND MIT
        Meet these obligations:
          keep-notice: ship the copyright and license notices
            from storage, runtime, tiny-json
          patent-terms: accept the patent termination clause
            from storage

      GPL-3.0-only works.
        Take these alternatives:
          renderer under MIT
          glyphs under GPL-3.0-only
          storage under Apache-2.0 AND MIT
        Meet these obligations:
          keep-notice: ship the copyright and license notices
            from renderer, glyphs, storage, runtime, tiny-json
          gpl3-copyleft: release the whole work under GPL version 3
            from glyphs
          patent-terms: accept the patent termination clause
            from storage

      """,
  }
}

test "the option adds a plan, and changes nothing else" with scenarios {
  parts = """
    product lantern
      linked: renderer
      copied: storage
    component renderer
      license: MIT
      copied: glyphs
      linked: shaper
    component glyphs
      license: GPL-2.0-only OR GPL-3.0-only
    component shaper
      license: GPL-3.0-only
    component storage
      license: MIT
      copied: runtime
    component runtime
      license: GPL-2.0-only WITH Classpath-exception-2.0
    """
  declared = """
    Candidate licenses for lantern:
      MIT  blocked

    MIT is blocked by 3 components:
      glyphs, under GPL-2.0-only OR GPL-3.0-only
        GPL-2.0-only imposes gpl2-copyleft: release the whole work under GPL version 2
          lantern -linked-> renderer -copied-> glyphs
        GPL-3.0-only imposes gpl3-copyleft: release the whole work under GPL version 3
          lantern -linked-> renderer -copied-> glyphs
      shaper, under GPL-3.0-only
        GPL-3.0-only imposes gpl3-copyleft: release the whole work under GPL version 3
          lantern -linked-> renderer -linked-> shaper
      runtime, under GPL-2.0-only WITH Classpath-exception-2.0
        GPL-2.0-only WITH Classpath-exception-2.0 imposes gpl2-copyleft-if-copied: release the work that it's copied into under GPL version 2
          lantern -copied-> storage -copied-> runtime

    """
  plan = """
    To unblock MIT, make 2 changes:
      change lantern -copied-> storage to linked
        because of runtime
      drop lantern -linked-> renderer
        because of glyphs, shaper
      No longer in the product: renderer, glyphs, shaper

    With these changes, MIT would work.
      Meet these obligations:
        keep-notice: ship the copyright and license notices
          from storage, runtime

    """
  expect run("parts table MIT", parts) == CommandResult { exit_code: 1, stdout: declared }
  expect run("--unblock parts table MIT", parts)
    == CommandResult { exit_code: 1, stdout: "{declared}\n{plan}" }
}

test "each blocked candidate gets its own plan, and no other gets one" with scenarios {
  parts = """
    product lantern
      linked: charts, search
    component charts
      license: GPL-3.0-only
      copied: palette
    component palette
      license: Zlib
    component search
      license: Apache-2.0
    """
  expect run("--unblock parts table MIT GPL-2.0-only GPL-3.0-only ISC", parts) == CommandResult {
    exit_code: 1,
    stdout: """
      Candidate licenses for lantern:
        MIT           blocked
        GPL-2.0-only  blocked
        GPL-3.0-only  undecided
        ISC           undecided

      Unknown licenses, which the table doesn't have:
        Zlib, in palette

      MIT is blocked by 1 component:
        charts, under GPL-3.0-only
          GPL-3.0-only imposes gpl3-copyleft: release the whole work under GPL version 3
            lantern -linked-> charts

      To unblock MIT, make 1 change:
        drop lantern -linked-> charts
          because of charts
        No longer in the product: charts, palette

      With these changes, MIT would work.
        Meet these obligations:
          keep-notice: ship the copyright and license notices
            from search
          patent-terms: accept the patent termination clause
            from search

      GPL-2.0-only is blocked by 2 components:
        charts, under GPL-3.0-only
          GPL-3.0-only imposes gpl3-copyleft: release the whole work under GPL version 3
            lantern -linked-> charts
        search, under Apache-2.0
          Apache-2.0 imposes patent-terms: accept the patent termination clause
            lantern -linked-> search

      To unblock GPL-2.0-only, make 2 changes:
        drop lantern -linked-> charts
          because of charts
        drop lantern -linked-> search
          because of search
        No longer in the product: charts, palette, search

      With these changes, GPL-2.0-only would work.

      GPL-3.0-only is undecided, because it depends on an unknown license in:
        palette, under Zlib

      ISC is undecided, because it's an unknown license.

      """,
  }
}

test "the help describes plans" with scenarios {
  help = run("--help").stdout
  expect help.contains("--unblock") and help.contains("needn't be the shortest possible")
}

// ## What a plan changes and promises

test "a repeated inclusion is one change, but copying and linking are two" with scenarios {
  parts = """
    product lantern
      linked: player, codec, player
      copied: codec
      build-only: tools
    component codec
      license: GPL-3.0-only
    component player
      license: MIT
      linked: mixer
    component mixer
      license: MIT
      linked: player, codec
    component tools
      license: MIT
      linked: codec
    """
  expect run("--unblock parts table MIT", parts) == CommandResult {
    exit_code: 1,
    stdout: """
      Candidate licenses for lantern:
        MIT  blocked

      MIT is blocked by 1 component:
        codec, under GPL-3.0-only
          GPL-3.0-only imposes gpl3-copyleft: release the whole work under GPL version 3
            lantern -copied-> codec

      To unblock MIT, make 3 changes:
        drop lantern -copied-> codec
          because of codec
        drop lantern -linked-> player
          because of codec
        drop lantern -linked-> codec
          because of codec
        No longer in the product: player, mixer

      With these changes, MIT would work.

      """,
  }
}

test "a plan can leave a candidate undecided" with scenarios {
  parts = """
    product lantern
      copied: runtime
      linked: fonts
    component runtime
      license: GPL-3.0-only OR GPL-2.0-only WITH Classpath-exception-2.0
    component fonts
      license: GPL-3.0-only OR OFL-1.1
    """
  expect run("--unblock parts table MIT", parts) == CommandResult {
    exit_code: 1,
    stdout: """
      Candidate licenses for lantern:
        MIT  blocked

      Unknown licenses, which the table doesn't have:
        OFL-1.1, in fonts

      MIT is blocked by 1 component:
        runtime, under GPL-3.0-only OR GPL-2.0-only WITH Classpath-exception-2.0
          GPL-3.0-only imposes gpl3-copyleft: release the whole work under GPL version 3
            lantern -copied-> runtime
          GPL-2.0-only WITH Classpath-exception-2.0 imposes gpl2-copyleft-if-copied: release the work that it's copied into under GPL version 2
            lantern -copied-> runtime

      To unblock MIT, make 1 change:
        change lantern -copied-> runtime to linked
          because of runtime

      With these changes, MIT would be undecided, because it depends on an unknown license in:
        fonts, under GPL-3.0-only OR OFL-1.1

      """,
  }
}

test "a plan can leave a shared component just one alternative" with scenarios {
  parts = """
    product lantern
      linked: viewer
      copied: editor
    component viewer
      license: Closed
      linked: core
    component editor
      license: Closed
      copied: core
    component core
      license: Source-1.0 OR Relink-1.0
    """
  lawyers_table = """
    obligation share-source
      means: publish the source that it's copied into
      passes: copied
    obligation allow-relinking
      means: let users swap the library
      passes: linked
    license Source-1.0
      imposes: share-source
    license Relink-1.0
      imposes: allow-relinking
    license Closed
      imposes: nothing
      conflicts: share-source, allow-relinking
    """
  expect run("--unblock parts table Closed", parts, lawyers_table) == CommandResult {
    exit_code: 1,
    stdout: """
      Candidate licenses for lantern:
        Closed  blocked

      Closed is blocked by 1 component:
        core, under Source-1.0 OR Relink-1.0
          Source-1.0 imposes share-source: publish the source that it's copied into
            lantern -copied-> editor -copied-> core
          Relink-1.0 imposes allow-relinking: let users swap the library
            lantern -linked-> viewer -linked-> core

      To unblock Closed, make 1 change:
        drop lantern -linked-> viewer
          because of core
        No longer in the product: viewer

      With these changes, Closed would work.
        Take these alternatives:
          core under Relink-1.0

      """,
  }
}

test "a build-only inclusion is only dropped if an obligation passes through it" with scenarios {
  parts = """
    product lantern
      build-only: packer, linter
      linked: timer
    component packer
      license: Open
      build-only: signer
    component signer
      license: Paid
    component linter
      license: Open
      linked: signer
    component timer
      license: Paid
    """
  lawyers_table = """
    obligation fee
      means: pay for each build
      passes: build-only
    license Paid
      imposes: fee
    license Open
      imposes: nothing
      conflicts: fee
    """
  expect run("--unblock parts table Open", parts, lawyers_table) == CommandResult {
    exit_code: 1,
    stdout: """
      Candidate licenses for lantern:
        Open  blocked

      Open is blocked by 1 component:
        signer, under Paid
          Paid imposes fee: pay for each build
            lantern -build-only-> packer -build-only-> signer

      To unblock Open, make 1 change:
        drop lantern -build-only-> packer
          because of signer
        No longer in the product: packer

      With these changes, Open would work.

      """,
  }
}

test "a clash inside a component only shows once it's listed as a product" with scenarios {
  contents =
    " copied: runtime\ncomponent runtime\n license: GPL-2.0-only WITH Classpath-exception-2.0"
  parts = "product app\n copied: lib\ncomponent lib\n license: Apache-2.0\n{contents}"
  printed = run("--unblock parts table MIT", parts).stdout
  expect printed.contains("change app -copied-> lib to linked\n")
  expect printed.contains("With these changes, MIT would work.\n")

  expect run("parts table Apache-2.0", "product lib\n{contents}").stdout
    .contains("Apache-2.0 is blocked by 1 component:\n  runtime, ")
}
