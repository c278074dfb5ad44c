# license-check

Says which of your candidate licenses a product can be released under. It carries each component's
obligations up through the way it's included, tries the alternatives that each one offers, and shows
the chain of components behind every clash. It knows no law: every judgment is from your lawyer's table.

    stet build -o tmp/license-check
    tmp/license-check example/components.txt example/table.txt MIT GPL-3.0-only

```text
Candidate licenses for lantern:
  MIT           blocked
  GPL-3.0-only  works

MIT is blocked by 1 component:
  glyphs, under GPL-2.0-only OR GPL-3.0-only
    GPL-2.0-only imposes gpl2-copyleft: release the whole work under GPL version 2
      lantern -linked-> renderer -copied-> glyphs
    GPL-3.0-only imposes gpl3-copyleft: release the whole work under GPL version 3
      lantern -linked-> renderer -copied-> glyphs

GPL-3.0-only works.
  Take these alternatives:
    renderer under MIT
    glyphs under GPL-3.0-only
    storage under Apache-2.0 AND MIT
  Meet these obligations:
    keep-notice: ship the copyright and license notices
      from renderer, glyphs, storage, runtime, tiny-json
    gpl3-copyleft: release the whole work under GPL version 3
      from glyphs
    patent-terms: accept the patent termination clause
      from storage
```

A candidate **works**, is **blocked**, or is **undecided** because the answer depends on something
that the table doesn't say. Licenses that aren't in the table are always reported as unknown.

It exits with 0 if at least one candidate works, 1 if none does, 2 for a mistake in the input, and 3
if the report couldn't be written.

## The two files

Both have headings with indented fields. Lists are separated by commas, and repeating a list's field
adds to it. A comment is a line of its own that starts with `#`. There's a full pair in [example/](example).

**The component list** starts with the product. Any entry may say what's `copied` into it, `linked`
by it, or `build-only`. Each component has a `license`, which may use `WITH`, `AND`, `OR` (binding
in that order) and parentheses.

```text
product lantern
  linked: renderer

component renderer
  license: MIT OR Apache-2.0
  copied: glyphs

component glyphs
  license: GPL-2.0-only
```

**The lawyer's table** has obligations and licenses.

```text
obligation copyleft
  means: release the whole work under the GPL
  passes: copied, linked

obligation copyleft-if-copied
  means: release the work that it's copied into under the GPL
  passes: copied

license MIT
  imposes: nothing
  conflicts: copyleft, copyleft-if-copied

license GPL-2.0-only
  imposes: copyleft
  conflicts: nothing

license GPL-2.0-only WITH Classpath-exception-2.0
  imposes: copyleft-if-copied
```

- `passes` lists the kinds of inclusion that carry an obligation upward. It reaches the product if
  every step of some chain is one of those.
- `imposes` lists the obligations of a component that's under this license.
- `conflicts` lists the obligations that a product under this license can't meet. Only candidates need it.
- Write `nothing` for an empty list.
- A license with an exception has its own entry, and is unknown without one. So does an "or later"
  license such as `GPL-2.0+`.

The sample tables only show the format, and aren't legal advice.

## What's proved, and what's tested

These are proved of every verdict that's returned, given the list and the table as they were read:

- If a candidate works, every component has an alternative whose licenses are all known, and from
  which no chain carries up a conflicting obligation.
- A component blocks a candidate exactly when every one of its alternatives has a clash, and no
  blocking component is left out.
- Each clash is an obligation that the table gives that license and lists as a conflict of the
  candidate. Its chain leads from the product to the component by declared inclusions that it passes.
- A candidate is undecided only if the table has no `conflicts` for it, or if nothing blocks it but
  some component can't avoid a clash without an unknown license.
- Every component's license that isn't in the table is on the list of unknown ones.

These are only tested: reading the files, looking up a license by name or a kind in `passes`, the
list of obligations to meet, that a chain is the shortest, the printed text and the exit codes. The
report is compared with a slow model on random products, and the built program is run on 100,000
components.
