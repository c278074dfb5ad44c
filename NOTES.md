# Notes

## Rules that must always hold
1. We're never told that a candidate works unless every component can be taken under licenses that
   the table knows, with no conflicting obligation reaching our product.
2. A component that offers a choice blocks a candidate only if every alternative does.
3. Every blocked candidate is reported, with every component that blocks it.
4. A license that the table doesn't have is always reported as unknown.
5. Every chain shown leads from our product to the component responsible, by inclusions that we
   declared.
6. Every legal judgment is our lawyer's: what a license imposes, what an exception changes, which
   inclusions an obligation passes through, and what it conflicts with.
7. If we make every change in a plan, nothing blocks that candidate, and it gets exactly the verdict,
   alternatives and obligations that we were promised.
8. No change in a plan is needless: undo any one of them, and the candidate is blocked again.
9. Whatever we prefer, each component is taken under an alternative that its own license line offers.
10. The obligations that we're told to meet are exactly those that reach our product from the licenses
    taken.
11. A field that's left under a commented-out heading never counts for another entry.
12. Every other comment that's accepted makes no difference to the report.

## Other rules that a user would notice
These are the ones that neither SPEC.md nor README.md gives.

### Reading the files
- An unknown field, a repeated entry or a name that isn't declared is refused with its file and line.
  So is a component that no chain leads to, since a forgotten inclusion could hide a clash.
- The name of the product or a component can't have a comma, or `->`, which would read as a step of
  a chain.
- Operators match in any ASCII case, as licenses do. Components and obligations have to match exactly.
- A no-break space, or any other kind, counts as an ordinary one. So does a tab in a file.
- A form feed, a spare carriage return, a vertical tab, U+0085, U+2028 or U+2029 is ignored before or
  after a line's text, and refused within it, even in a comment. Any other control character, except a
  tab, is refused wherever it is. A line is only indented if it begins with a space, so a field is
  refused if an ignored character comes before its indent, and a comment then isn't indented.
- The `#` marks of a commented-out heading may have spaces between them, as in `# # license MIT`.
  `# license : MIT` counts as one too, since a space and more text follow `license`.

### License expressions
- Any words between operators are a license's name, so `Public Domain` and `MIT/X11` are unknown
  licenses unless the table has them.
- An expression is refused if it has a `#`, a `//` that isn't part of a URL, or parentheses that are
  nested 1,000 deep.
- Punctuation beside an `OR` is refused if it lacks the parentheses that README.md asks for, as in
  `A ; not B or C` and `A or B, and C`. One of `-._/:+'` between letters or digits doesn't count as
  punctuation, and nor does a final `+`.

### Verdicts
- Components may be shared, included in several ways, or part of a cycle. A shared one is taken
  under one alternative, which has to suit every chain to it.
- An unknown license matters in a build-only component, as it does anywhere else. One in an
  alternative that isn't needed doesn't stop a candidate from working.
- A clash shows only one chain, so removing that chain may uncover another. A plan covers them all.

### Preferences and plans
- A preference inside an `AND` doesn't draw an outer `OR` to it: with `--prefer MIT`,
  `A OR (B AND (C OR MIT))` is taken under `A` if that works.
- If an `OR` offers a preferred license in two spellings, the first is shown.
- A preferred license is read as a candidate is, and is refused for the same mistakes. It needs no
  `conflicts` line.
- In a plan, an inclusion that's declared twice takes its turn where it's first written, and a change
  to it covers both. Undoing a change from copied to linked leaves a link that was declared too.
