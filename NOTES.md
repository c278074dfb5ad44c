# Notes

## Rules that must always hold
1. We're never told that a candidate works unless every component can be taken under licenses that
   the table knows, with no conflicting obligation reaching our product.
2. A component that offers a choice blocks a candidate only if every alternative does.
3. Every blocked candidate is reported, with every component that blocks it.
4. A license that the table doesn't have is always reported as unknown.
5. Every chain shown leads from our product to the component responsible, by inclusions that we
   declared.
6. Every legal judgment is our lawyer's: what a license imposes, what an exception changes, which
   inclusions an obligation passes through, and what it conflicts with.
7. If we make every change in a plan, nothing blocks that candidate, and it gets exactly the verdict,
   alternatives and obligations that we were promised.
8. No change in a plan is needless: undo any one of them, and the candidate is blocked again.
9. Whatever we prefer, each component is taken under an alternative that its own license line offers.
10. The obligations that we're told to meet are exactly those that reach our product from the licenses
    taken.
11. A field that's left under a commented-out heading never counts for another entry.
12. Every other comment that's accepted makes no difference to the report.

## Other rules that a user would notice
- Components don't conflict with each other, only with a candidate.
- An unknown license matters in a build-only component, as it does anywhere else.
- A candidate with no `conflicts` line is undecided.
- A component that no chain leads to is refused, since a forgotten inclusion could hide a clash.
- Components may be shared, included in several ways, or part of a cycle. A shared one is taken
  under one alternative, which has to suit every chain to it.
- The name of the product or a component can't have a comma, or `->`, which would read as a step of
  a chain.
- Licenses and operators match in any ASCII case. Components and obligations have to match exactly.
- A no-break space, or any other kind, counts as an ordinary one. So does a tab in a file.
- Any words between operators are a license's name, so `Public Domain` and `MIT/X11` are unknown
  licenses unless the table has them. A `#` in an expression is refused, and so is a `//` that isn't
  part of a URL.
- Other punctuation is refused on either side of an `OR`, as in `A ; not B or C` and `A or B, and C`,
  unless parentheses set it apart. One of `-._/:+'` between letters or digits doesn't count, and nor
  does a final `+`.
- A clash shows one shortest chain, so removing that chain may uncover another. A plan covers them all.
- Each `OR`, however deep, takes the license that's earliest among the `--prefer` options, of those
  that it offers by themselves and that work. If there's none, it takes the first alternative that's
  written and works. Parentheses within a run of `OR`s make no difference.
- A preferred license that would clash with a candidate is passed over, for that component and that
  candidate, with no remark (rules 1 and 2). So a preference never changes a verdict or a plan's changes.
- A preference inside an `AND` doesn't draw an outer `OR` to it: with `--prefer MIT`,
  `A OR (B AND (C OR MIT))` is taken under `A` if that works.
- If an `OR` offers a preferred license in two spellings, the first is shown.
- A preferred license is refused if it would be as a candidate, or if the table doesn't have it. It
  needs no `conflicts` line, and no component has to offer it.
- An unknown license in an alternative that isn't needed is reported, but the candidate still works.
  We guess no further at remarks in an expression.
- An unknown field, a repeated entry or a name that isn't declared is refused with its file and line.
  So are parentheses that are nested 1,000 deep.
- A form feed or a spare carriage return before or after a line's text is ignored. So is a vertical tab,
  U+0085, U+2028 or U+2029. But a line is only indented if it begins with a space, so a field is refused
  if one of those comes before its indent, and a comment then isn't indented.
- Those characters are refused within a line's text, even in a comment. Any other control character,
  except a tab, is refused wherever it is.
- The `#` marks of a commented-out heading may have spaces between them, as in `# # license MIT`.
  `# license : MIT` counts as one too, since a space and more text follow `license`.
- With `--unblock`, each blocked candidate gets its own plan, made from the list as declared. The rest
  of the report and the exit code still describe the product as declared.
- A plan starts with none of the product's own inclusions, and puts them back one at a time: copied,
  then linked, then build-only, each in the order written. Each is kept if nothing then blocks, or else
  changed from copied to linked if nothing then blocks, or else dropped.
- An inclusion that's declared twice counts once, where it's first written, and a change to it covers
  both. Copying and linking the same component are two inclusions, so undoing a change from copied to
  linked leaves a link that was declared too.
- `because of` names every component that would block if that change alone were undone, with all of
  the plan's other changes made.
- A component that a plan leaves with no chain of any kind is no longer in the product, so its
  alternatives and unknown licenses don't count in what the plan promises.
- A plan's promise follows the preferences, so it's what the edited list gets with the same `--prefer`
  options.
