# license-check

license-check tells you which of your candidate licenses a product can be released under. You give it
a list of the product's components, and your lawyer's table of obligations and conflicts. It carries
each component's obligations up through the way it's included, tries the alternatives that each one
offers, and shows the chain of components behind every clash. It knows no law: every judgment comes
from the table. The sample tables here only show the format, and aren't legal advice.

## Checking a product

Build the program, and then give it the component list, the table and one or more candidates. These
commands run the sample in [example/](example), from the top of the project.

    stet build -o tmp/license-check
    tmp/license-check example/components.txt example/table.txt MIT GPL-3.0-only

```text
Candidate licenses for lantern:
  MIT           blocked
  GPL-3.0-only  works

MIT is blocked by 1 component:
  glyphs, under GPL-2.0-only OR GPL-3.0-only
    GPL-2.0-only imposes gpl2-copyleft: release the whole work under GPL version 2
      lantern -linked-> renderer -copied-> glyphs
    GPL-3.0-only imposes gpl3-copyleft: release the whole work under GPL version 3
      lantern -linked-> renderer -copied-> glyphs

GPL-3.0-only works.
  Take these alternatives:
    renderer under MIT
    glyphs under GPL-3.0-only
    storage under Apache-2.0 AND MIT
  Meet these obligations:
    keep-notice: ship the copyright and license notices
      from renderer, glyphs, storage, runtime, tiny-json
    gpl3-copyleft: release the whole work under GPL version 3
      from glyphs
    patent-terms: accept the patent termination clause
      from storage
```

Each candidate gets one of three verdicts.

- It **works** if every component can be taken under licenses that the table knows, with no
  conflicting obligation reaching the product.
- It's **blocked** if every alternative of some component has a *clash*. That's an obligation that the
  candidate conflicts with, and that a chain of inclusions carries up to the product.
- It's **undecided** if the answer depends on something that the table doesn't say.

Licenses that aren't in the table are always reported as unknown. **Read that list even if a candidate
works**, because a remark in a license line is taken for part of a name, and
[can hide a clash](#license-names-that-need-care).

**A verdict is only about the product's own license.** Components aren't checked against each other, so
it doesn't say whether a component may itself contain what it includes. You can
[check that separately](#checking-a-component).

The program exits with 0 if at least one candidate works, 1 if none does, 2 for a mistake in the
input, and 3 if the report couldn't be written. A closed pipe, as with `| head`, ends it with 141.

## Writing the two files

Both files are made of entries, each of which is a heading with indented fields below it. Lists are
separated by commas, and repeating a list's field adds to it. A comment is a line of its own that starts
with `#`. To take an entry out, [comment out its fields as well](#taking-an-entry-out) as its heading.

### The component list

The list starts with the product. Any entry may say what's `copied` into it, what's `linked` by it, and
what's `build-only`. Each component has a `license`, which may use `WITH`, `AND`, `OR` (binding in that
order) and parentheses.

```text
product lantern
  linked: renderer

component renderer
  license: MIT OR GPL-2.0-only
  copied: glyphs

component glyphs
  license: GPL-2.0-only
```

### The lawyer's table

The table has an entry for each obligation and for each license.

```text
obligation copyleft
  means: release the whole work under the GPL
  passes: copied, linked

obligation copyleft-if-copied
  means: release the work that it's copied into under the GPL
  passes: copied

license MIT
  imposes: nothing
  conflicts: copyleft, copyleft-if-copied

license GPL-2.0-only
  imposes: copyleft
  conflicts: nothing

license GPL-2.0-only WITH Classpath-exception-2.0
  imposes: copyleft-if-copied
```

- `means` describes an obligation, in the words that the report will use.
- `passes` lists the kinds of inclusion that carry an obligation upward. It reaches the product if
  every step of some chain is one of those.
- `imposes` lists the obligations of a component that's under this license.
- `conflicts` lists the obligations that a product under this license can't meet. Only candidates
  need this line, and a candidate without it is undecided.
- Write `nothing` for an empty list.
- A license with an exception has its own entry, and is unknown without one. So does an "or later"
  license, such as `GPL-2.0+` or `GPL-2.0 or later`.

## Preferring a license with `--prefer`

Of the alternatives that work, the first that's written is taken. With `--prefer LICENSE`, each `OR`
that offers that license takes it instead, and the obligations follow from that.

    tmp/license-check --prefer Apache-2.0 example/components.txt example/table.txt GPL-3.0-only

That takes `renderer`, which offers `MIT OR Apache-2.0`, under Apache-2.0.

- The option may be repeated. Where an `OR` offers several, the earliest on the command line wins.
- It applies to each `OR`, however deep, so `--prefer MIT` takes `(Apache-2.0 OR MIT) AND Zlib` under
  `MIT AND Zlib`. Parentheses within a run of `OR`s make no difference.
- The `OR` has to offer the license by itself. `Apache-2.0 OR (MIT AND Zlib)` doesn't offer MIT, and
  `A WITH B` is a different license from `A`.
- **A preferred license that would clash with a candidate is passed over** for that component, with no
  remark. The next preferred one is taken, or else the first alternative that works. So preferences
  never change a verdict, or the changes in a plan. They do apply to what a plan promises.
- The value is a single license, in any ASCII case, and may have a `WITH`. One that the table doesn't
  have is refused as unknown, with exit code 2. No component has to offer it.

## Unblocking a candidate with `--unblock`

With `--unblock`, each blocked candidate's section is followed by a plan, which only changes what the
product itself includes.

    tmp/license-check --unblock example/components.txt example/table.txt MIT

The report then ends with this plan.

```text
To unblock MIT, make 1 change:
  drop lantern -linked-> renderer
    because of glyphs
  No longer in the product: renderer, glyphs

With these changes, MIT would work.
  Take these alternatives:
    storage under Apache-2.0 AND MIT
  Meet these obligations:
    keep-notice: ship the copyright and license notices
      from storage, runtime, tiny-json
    patent-terms: accept the patent termination clause
      from storage
```

A plan starts with none of the product's own inclusions, and puts them back one at a time: the copied
ones, then the linked, then the build-only, each in the order written. Each is kept if no component
then blocks the candidate. Otherwise a copied one is changed to linked if that's enough, as in
`change lantern -copied-> storage to linked`, and failing that it's dropped. One that's declared twice
counts once, but copying and linking the same component are two.

No change is needless, but **a plan needn't be the shortest possible**: keeping an early inclusion can
cost several later ones.

- `because of` names every component that would block if that change alone were undone, with all of
  the others made.
- `No longer in the product` names those that no chain would lead to. Delete them from the list when
  you make the changes.
- The last paragraph is the section that the candidate would get then, with the same preferences. An
  unknown license doesn't block, so it may say that the candidate would be undecided.

**A plan doesn't check components against each other either**, so it can
[leave a clash inside one](#checking-a-component).

Each plan is made from the list as declared, which the rest of the report and the exit code still
describe. No file is written.

For 20,000 components, with 300 included directly and an ordinary number of inclusions, a plan takes
from under a second to a few seconds. It took 20 seconds on a very dense list, with 620,000 inclusions.
It can take as long if every component has many conflicting licenses, or if all are included directly.

## Rarer cases

### License names that need care

- A remark is read as part of a name. `MIT or ISC plus GPL-3.0-only` offers MIT or an unknown license,
  so the GPL is lost. That only shows in the list of unknown licenses, and not in the exit code.
- Punctuation could begin a comment or end a choice. So on either side of an `OR`, a license that has
  some needs parentheses, which go around its exception too:
  `(Apache License, Version 2.0 WITH LLVM-exception) OR MIT`.
- A name with `and` or `or` in it is read as two licenses. In a component, `Common Development and
  Distribution License` is two unknown ones, and in the table it's refused. A name with parentheses in
  it is refused in both. Replace such a name in both files by a short one, such as `CDDL-1.0`.
- An `OR` or an `AND` is part of a name if it comes before `later`, `newer`, `higher`, `greater`,
  `above`, `up` or `subsequent`, in any case, with or without `a`, `any` or `all` between them. That
  makes `GPL-2.0 or any later version` one license, but also `MIT OR Higher Logic License`. So a linked
  `MIT OR Higher Logic License AND GPL-3.0-only` blocks MIT. Parentheses around the second name avoid
  that: `MIT OR (Higher Logic License) AND GPL-3.0-only`.

### Taking an entry out

**To take an entry out, comment out its fields as well as its heading.** In either file, a field that
comes after a commented-out heading, with no real heading between them, is refused with its line and
exit code 2. Blank lines and other comments between them make no difference.

A commented-out heading is a comment that isn't indented, and in which the `#` marks and any spaces are
followed by `product`, `component`, `obligation` or `license`, in lower case, then a space and more
text, as in `# license MIT`. Every other comment is ignored, including a commented-out field such as
`# license: MIT`. So if a remark happens to look like a heading, indent it.

That's all that is recognized. If a heading is deleted, or turned into a comment that's indented or
worded differently, such as `# License MIT` or `# old: license MIT`, **its fields still count for the
entry above**.

Nor is it always noticed if the end of a file is lost. What's left may be valid, and is then believed.

### Checking a component

To see whether a component may contain what it includes, list it as the `product` in a file of its own,
with no `license` line and just the components that it leads to. Then give its license as the candidate.

This matters after a plan too. Say the product copies an Apache-2.0 component, which copies code under
`GPL-2.0-only WITH Classpath-exception-2.0`. With the sample table, the plan says to link that
component, and that MIT would then work. Whether the component may itself contain that code was never
checked. List it as a product, and Apache-2.0 turns out to be blocked.

## What's proved, and what's tested

The proofs start after the files and the command line are read, and stop before the results are put
into words. So a license line that's misread, as one with a remark can be, may still give a wrong
verdict. The proofs cover runs that finish, and don't rule out a panic or running out of memory.

As above, a clash is always with the candidate, and never between two components.

These are proved of every report:

- Each candidate gets its own verdict, in the order given.
- If a candidate works, every component is taken under one alternative of its own expression, with no
  license added or left out, whatever is preferred. Those licenses are all known, and none has a clash.
- Within the alternative that's taken, each `OR` takes the earliest preferred license that it offers by
  itself and that has no clash, if there is one.
- The obligations to meet are exactly those that a license taken imposes and some chain carries up,
  each with exactly the components that it comes from. None conflicts with the candidate.
- A component blocks a candidate exactly when every one of its alternatives has a clash, and no
  blocking component is left out.
- Each clash that's reported is real, and is from one of the component's own licenses. Its chain leads
  from the product to the component by declared inclusions that the obligation passes, and no such
  chain is shorter.
- A candidate is undecided only if the table has no `conflicts` for it, or if nothing blocks it but
  every alternative of some component has a clash or an unknown license.
- The list of unknown licenses has every license of a component that isn't in the table, and no other.
- A license is found in the table exactly when an entry has its name, in any ASCII case.
- The words of a `passes` list give exactly the kinds of inclusion that they name, and the search for
  chains follows just those kinds.
- Once the report is written, the exit code is 0 if a candidate works, and 1 if none does. It's 3 if
  writing fails, except on a closed pipe. If a file, a candidate or a preference is refused, it's 2 and
  there's no report. There's never a report if the table lacks a preferred license.

And these are proved of the plans:

- With `--unblock`, exactly the blocked candidates get a plan. Without it, none does.
- A plan only drops the product's own inclusions, or changes copied ones to linked.
- With every change made, nothing blocks the candidate. The components that are no longer in the
  product are exactly those that no chain leads to. The promised verdict, alternatives and obligations
  meet the rules above for the product that's left.
- Undo any one change, and the candidate is blocked again, by exactly the components that `because of`
  names. They're in the order of the list, as are those that are no longer in the product.
- A copied inclusion is only dropped if linking it would leave the candidate blocked.

These are only tested:

- Reading the command line, the files and the expressions, including which input is refused.
- That a field under a commented-out heading is refused, and that other comments make no difference.
  That's tried on random files, and with each heading of the examples commented out.
- The report's wording and layout, including that it shows every result above, under the right name.
- That an `OR` with no preferred license to take gets the first alternative that works, and that a
  blamed license is shown with all of its clashes.
- That preferences change nothing in the report but the alternatives and the obligations.
- The order in which a plan puts inclusions back, and that its last paragraph is word for word what
  the edited list would get.

The printed report is compared with a slow model on random products, with names in any case,
expressions that rely on precedence, and candidates that the table doesn't assess. The model makes its
own plans, edits the list by hand, and has it checked again, with every change and with each one undone.
For preferences, it moves the preferred licenses to the front of each `OR`.
The built program is run on 100,000 components, and makes a plan for 20,000.

These are checked at run time, and would stop the program with a panic: that a component's number is
in range, that a chain is only asked for where there is one, that a chosen license is in the
table, and that nothing blocks a product that includes nothing, which is where a plan starts.

## Working on the code

[NOTES.md](NOTES.md) has the rules that must always hold, and the finer ones that aren't given here.
To check a change, run `stet prove --thorough` and then `stet test --thorough --scripts`.

Each module in src/ begins by saying what it does, and has its tests beside it. The tests in
src/main.tests and src/end_to_end/ run the whole command, src/model/ holds the slow model, and the
scripts in test/ run the built program.
