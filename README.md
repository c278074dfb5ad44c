# license-check

Says which of your candidate licenses a product can be released under. It carries each component's
obligations up through the way it's included, tries the alternatives that each one offers, and shows
the chain of components behind every clash. It knows no law: every judgment is from your lawyer's table.

    stet build -o tmp/license-check
    tmp/license-check example/components.txt example/table.txt MIT GPL-3.0-only

```text
Candidate licenses for lantern:
  MIT           blocked
  GPL-3.0-only  works

MIT is blocked by 1 component:
  glyphs, under GPL-2.0-only OR GPL-3.0-only
    GPL-2.0-only imposes gpl2-copyleft: release the whole work under GPL version 2
      lantern -linked-> renderer -copied-> glyphs
    GPL-3.0-only imposes gpl3-copyleft: release the whole work under GPL version 3
      lantern -linked-> renderer -copied-> glyphs

GPL-3.0-only works.
  Take these alternatives:
    renderer under MIT
    glyphs under GPL-3.0-only
    storage under Apache-2.0 AND MIT
  Meet these obligations:
    keep-notice: ship the copyright and license notices
      from renderer, glyphs, storage, runtime, tiny-json
    gpl3-copyleft: release the whole work under GPL version 3
      from glyphs
    patent-terms: accept the patent termination clause
      from storage
```

A candidate **works**, is **blocked**, or is **undecided** because the answer depends on something
that the table doesn't say. Licenses that aren't in the table are always reported as unknown. Read
that list even if a candidate works: a remark in an expression, as in `MIT or ISC plus GPL-3.0-only`,
is taken for part of a license's name, and can hide a clash.

It exits with 0 if at least one candidate works, 1 if none does, 2 for a mistake in the input, and 3
if the report couldn't be written. A closed pipe, as with `| head`, ends it with 141.

## The two files

Both have headings with indented fields. Lists are separated by commas, and repeating a list's field
adds to it. A comment is a line of its own that starts with `#`. There's a full pair in [example/](example).

**The component list** starts with the product. Any entry may say what's `copied` into it, `linked`
by it, or `build-only`. Each component has a `license`, which may use `WITH`, `AND`, `OR` (binding
in that order) and parentheses. Punctuation could begin a comment or end a choice, so on either
side of an `OR`, a license that has some needs parentheses, which go around its exception too:
`(Apache License, Version 2.0 WITH LLVM-exception) OR MIT`.

```text
product lantern
  linked: renderer

component renderer
  license: MIT OR Apache-2.0
  copied: glyphs

component glyphs
  license: GPL-2.0-only
```

**The lawyer's table** has obligations and licenses.

```text
obligation copyleft
  means: release the whole work under the GPL
  passes: copied, linked

obligation copyleft-if-copied
  means: release the work that it's copied into under the GPL
  passes: copied

license MIT
  imposes: nothing
  conflicts: copyleft, copyleft-if-copied

license GPL-2.0-only
  imposes: copyleft
  conflicts: nothing

license GPL-2.0-only WITH Classpath-exception-2.0
  imposes: copyleft-if-copied
```

- `passes` lists the kinds of inclusion that carry an obligation upward. It reaches the product if
  every step of some chain is one of those.
- `imposes` lists the obligations of a component that's under this license.
- `conflicts` lists the obligations that a product under this license can't meet. Only candidates need it.
- Write `nothing` for an empty list.
- A license with an exception has its own entry, and is unknown without one. So does an "or later"
  license, such as `GPL-2.0+` or `GPL-2.0 or later`.

The sample tables only show the format, and aren't legal advice.

## What's proved, and what's tested

These are proved of every report, given the list, the table and the candidates as they were read:

- The report has one verdict for each candidate, in order, and it's the verdict on that candidate.
- If a candidate works, every component has one choice of licenses from its own expression. They're
  enough for it, they're all known, and no chain carries up a conflicting obligation from them.
- The obligations to meet are exactly those that a chosen license imposes and some chain carries up,
  each with exactly the components that it comes from. None conflicts with the candidate.
- A component blocks a candidate exactly when every one of its alternatives has a clash, and no
  blocking component is left out.
- Each clash is an obligation that the table gives one of the component's own licenses, and lists as
  a conflict of the candidate. Its chain leads from the product to the component by declared
  inclusions that the obligation passes, and no such chain is shorter.
- A candidate is undecided only if the table has no `conflicts` for it, or if nothing blocks it but
  some component can't avoid a clash without an unknown license.
- The list of unknown licenses has every license of a component that isn't in the table, and no other.
- A license is found in the table exactly when an entry has its name, in any ASCII case.
- The words of a `passes` list give exactly the kinds of inclusion that they name, and the search for
  chains follows just those kinds.
- Once the report is written, the exit code is 0 if a candidate works, and 1 if none does. It's 3 if
  writing fails, except on a closed pipe. If a file or a candidate is refused, it's 2 and there's no
  report.

The proofs start after the text is read, and stop before the results are put into words. They cover
runs that finish, and don't rule out a panic or running out of memory.

These are only tested:

- Reading the command line, the files and the expressions, including which input is refused.
- The report's wording and layout, including that it shows each result above under the right name.
- That the choice is the first alternative that works, with no extra license, and that a blamed
  license is shown with all of its clashes.

The printed report is compared with a slow model on random products, with names in any case,
expressions that rely on precedence, and candidates that the table doesn't assess. The built program
is run on 100,000 components.

These are checked at run time, and would stop the program with a panic: that a component's number is
in range, that a chain is only asked for where there is one, and that a chosen or blamed license is
in the table.
