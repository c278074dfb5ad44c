// What --prefer changes in a report, and which values it refuses.
import server/scenarios { CommandResult }
import /src/main { example_table, refused, run }

const zlib_table: List<u8> = concat([example_table, "\nlicense Zlib\n  imposes: nothing\n"])

const mixed_parts = """
  product lantern
    linked: parser, timer
    copied: hash
  component parser
    license: MIT OR Apache-2.0
  component timer
    license: Apache-2.0 OR MIT
  component hash
    license: Apache-2.0 OR Zlib OR MIT
  """

const copyleft_parts = """
  product lantern
    linked: runtime, glyphs
  component runtime
    license: MIT OR GPL-2.0-only WITH Classpath-exception-2.0
  component glyphs
    license: MIT OR GPL-2.0-only
  """

// ## Which alternative is taken

test "a preferred license is taken for each candidate" with scenarios {
  expect run("--prefer MIT parts table MIT GPL-3.0-only", mixed_parts, zlib_table)
    == CommandResult {
      stdout: """
        Candidate licenses for lantern:
          MIT           works
          GPL-3.0-only  works

        MIT works.
          Take these alternatives:
            parser under MIT
            timer under MIT
            hash under MIT
          Meet these obligations:
            keep-notice: ship the copyright and license notices
              from parser, timer, hash

        GPL-3.0-only works.
          Take these alternatives:
            parser under MIT
            timer under MIT
            hash under MIT
          Meet these obligations:
            keep-notice: ship the copyright and license notices
              from parser, timer, hash

        """,
    }
}

test "the earliest preference wins, and naming one twice does no harm" with scenarios {
  expect run(
    "--prefer Zlib --prefer Apache-2.0 --prefer Zlib parts table MIT",
    mixed_parts,
    zlib_table,
  )
    == CommandResult {
      stdout: """
        Candidate licenses for lantern:
          MIT  works

        MIT works.
          Take these alternatives:
            parser under Apache-2.0
            timer under Apache-2.0
            hash under Zlib
          Meet these obligations:
            keep-notice: ship the copyright and license notices
              from parser, timer
            patent-terms: accept the patent termination clause
              from parser, timer

        """,
    }
}

test "a preference applies to each OR that offers it by itself" with scenarios {
  parts = """
    product lantern
      linked: idents, nested, bundle, twice
    component idents
      license: (Apache-2.0 OR MIT) AND Zlib
    component nested
      license: Apache-2.0 OR (Zlib OR Mit)
    component bundle
      license: Apache-2.0 OR (MIT AND Zlib)
    component twice
      license: (Apache-2.0 OR MIT) AND (Zlib OR MIT)
    """
  expect run("--prefer mit parts table Apache-2.0", parts, zlib_table) == CommandResult {
    stdout: """
      Candidate licenses for lantern:
        Apache-2.0  works

      Apache-2.0 works.
        Take these alternatives:
          idents under MIT AND Zlib
          nested under Mit
          bundle under Apache-2.0
          twice under MIT
        Meet these obligations:
          keep-notice: ship the copyright and license notices
            from idents, nested, bundle, twice
          patent-terms: accept the patent termination clause
            from bundle

      """,
  }
}

test "a license with an exception isn't the license that's preferred" with scenarios {
  expect run("--prefer GPL-2.0-only parts table GPL-2.0-only", copyleft_parts, zlib_table)
    == CommandResult {
      stdout: """
        Candidate licenses for lantern:
          GPL-2.0-only  works

        GPL-2.0-only works.
          Take these alternatives:
            runtime under MIT
            glyphs under GPL-2.0-only
          Meet these obligations:
            keep-notice: ship the copyright and license notices
              from runtime, glyphs
            gpl2-copyleft: release the whole work under GPL version 2
              from glyphs

        """,
    }
}

test "a preferred license may have an exception, or be offered by no component" with scenarios {
  expect run(
    "--prefer GPL-3.0-only --prefer 'GPL-2.0-only WITH Classpath-exception-2.0' parts table GPL-2.0-only",
    copyleft_parts,
    zlib_table,
  )
    == CommandResult {
      stdout: """
        Candidate licenses for lantern:
          GPL-2.0-only  works

        GPL-2.0-only works.
          Take these alternatives:
            runtime under GPL-2.0-only WITH Classpath-exception-2.0
            glyphs under MIT
          Meet these obligations:
            keep-notice: ship the copyright and license notices
              from runtime, glyphs

        """,
    }
}

test "a preferred license that would clash is passed over, for just that candidate" with scenarios {
  printed = run(
    "--prefer Apache-2.0 --prefer Zlib parts table GPL-2.0-only MIT",
    mixed_parts,
    zlib_table,
  ).stdout
  expect printed.contains("""
    GPL-2.0-only works.
      Take these alternatives:
        parser under MIT
        timer under MIT
        hash under Zlib
    """)
  expect printed.contains("""
    MIT works.
      Take these alternatives:
        parser under Apache-2.0
        timer under Apache-2.0
        hash under Apache-2.0
    """)
}

test "a preference that is passed over adds no obligation, and gets no remark" with scenarios {
  parts = """
    product lantern
      linked: parser
    component parser
      license: MIT OR Apache-2.0
    """
  expect run("--prefer Apache-2.0 parts table GPL-2.0-only MIT", parts) == CommandResult {
    stdout: """
      Candidate licenses for lantern:
        GPL-2.0-only  works
        MIT           works

      GPL-2.0-only works.
        Take these alternatives:
          parser under MIT
        Meet these obligations:
          keep-notice: ship the copyright and license notices
            from parser

      MIT works.
        Take these alternatives:
          parser under Apache-2.0
        Meet these obligations:
          keep-notice: ship the copyright and license notices
            from parser
          patent-terms: accept the patent termination clause
            from parser

      """,
  }
}

test "a plan's promise follows the preferences" with scenarios {
  parts = """
    product lantern
      copied: storage
      linked: glyphs, timer
    component storage
      license: Apache-2.0 OR MIT
      copied: runtime
    component runtime
      license: GPL-2.0-only WITH Classpath-exception-2.0
    component glyphs
      license: GPL-3.0-only
    component timer
      license: Apache-2.0 OR Zlib
    """
  expect run("--unblock --prefer MIT parts table MIT", parts, zlib_table) == CommandResult {
    exit_code: 1,
    stdout: """
      Candidate licenses for lantern:
        MIT  blocked

      MIT is blocked by 2 components:
        runtime, under GPL-2.0-only WITH Classpath-exception-2.0
          GPL-2.0-only WITH Classpath-exception-2.0 imposes gpl2-copyleft-if-copied: release the work that it's copied into under GPL version 2
            lantern -copied-> storage -copied-> runtime
        glyphs, under GPL-3.0-only
          GPL-3.0-only imposes gpl3-copyleft: release the whole work under GPL version 3
            lantern -linked-> glyphs

      To unblock MIT, make 2 changes:
        change lantern -copied-> storage to linked
          because of runtime
        drop lantern -linked-> glyphs
          because of glyphs
        No longer in the product: glyphs

      With these changes, MIT would work.
        Take these alternatives:
          storage under MIT
          timer under Apache-2.0
        Meet these obligations:
          keep-notice: ship the copyright and license notices
            from storage, runtime, timer
          patent-terms: accept the patent termination clause
            from timer

      """,
  }
}

// ## The command line

test "a preference is read as a candidate is" with scenarios {
  spelling = each(
    "gpl-2.0-only with classpath-exception-2.0",
    " (GPL-2.0-only\u{a0}WITH  Classpath-exception-2.0)",
  )
  expect run("parts table MIT --prefer '{spelling}'", copyleft_parts, zlib_table).stdout
    .contains("    runtime under GPL-2.0-only WITH Classpath-exception-2.0\n")
}

test "a preference has to be a single license that the table has" with scenarios {
  expect run("--prefer MIT --prefer MTI parts table MIT", mixed_parts, zlib_table)
    == refused("preferred license 'MTI' is unknown: the table doesn't have it")
  expect run("--prefer 'MIT WITH x' parts table MIT", mixed_parts, zlib_table)
    == refused("preferred license 'MIT WITH x' is unknown: the table doesn't have it")
  expect run("--prefer 'MIT OR Zlib' parts table MIT", mixed_parts, zlib_table)
    == refused("preferred license 'MIT OR Zlib': expected a single license, with no AND or OR")
  expect run("--prefer '' parts table MIT", mixed_parts, zlib_table)
    == refused("preferred license '': a license is missing")
  expect run("--prefer 'MIT\u{1b}' parts table MIT", mixed_parts, zlib_table)
    == refused("a preferred license has a control character")
}

test "the help describes preferences" with scenarios {
  help = run("--help").stdout
  expect help.contains("--prefer LICENSE") and help.contains("earliest on the command line")
}
