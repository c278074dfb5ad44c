# Notes

## Open questions about the spec
- **Can two components conflict with each other?** The spec only speaks of clashes with the license
  that the owners want, so a conflict is between an obligation and a candidate. A component's
  obligations aren't compared with a sibling's license, or with that of a component in between.
- **Does an unknown license matter in a build-only component?** Saying no would be a legal judgment
  that isn't in the table, so it leaves the candidate undecided, as it would anywhere else.
- **Does the table's silence mean that there's no conflict?** Only for a license that has a
  `conflicts` line. Without one, the lawyer hasn't assessed it as a candidate, and it's undecided.
- **Should a candidate work if an alternative that isn't needed has an unknown license?** It does
  today, so that `Public Domain or MIT` can be taken under MIT. But prose with no punctuation has the
  same form, and can hide a clash: `GPL-3.0-only not BSD or MIT` and
  `MIT or Apache-2.0 plus GPL-3.0-only` both offer MIT, and `Apache-2.0 or 1.1 AND GPL-3.0-only`
  offers Apache-2.0 alone. The only warning is an unknown license in the report, and the exit code
  is 0. Calling such a candidate undecided would catch all three, but then the lawyer would have to
  assess every alternative, needed or not.

## Rules that must always hold
1. We're never told that a candidate works unless every component can be taken under licenses that
   the table knows, with no conflicting obligation reaching our product.
2. A component that offers a choice blocks a candidate only if every alternative does.
3. Every blocked candidate is reported, with every component that blocks it.
4. A license that the table doesn't have is always reported as unknown.
5. Every chain shown leads from our product to the component responsible, by inclusions that we
   declared.
6. Every legal judgment is our lawyer's: what a license imposes, what an exception changes, which
   inclusions an obligation passes through, and what it conflicts with.

## Other rules that a user would notice
- A component that no chain leads to is refused, since a forgotten inclusion could hide a clash.
- Components may be shared, included in several ways, or part of a cycle. A shared one is taken
  under one alternative, which has to suit every chain to it.
- The name of the product or a component can't have a comma, or `->`, which would read as a step of
  a chain.
- Licenses and operators match in any ASCII case. Components and obligations have to match exactly.
- A no-break space, or any other kind, counts as an ordinary one. So does a tab in a file.
- Any words between operators are a license's name, so `Public Domain` and `MIT/X11` are unknown
  licenses unless the table has them. A `#` in an expression is refused, and so is a `//` that isn't
  part of a URL.
- An `or` or an `and` is part of a name if it comes before `later`, `newer`, `higher`, `greater`,
  `above`, `up` or `subsequent`, with or without `a`, `any` or `all`. So `GPL-2.0 or any later
  version` is one license.
- Other punctuation is refused on either side of an `OR`, as in `A ; not B or C` and `A or B, and C`,
  unless parentheses set it apart. One of `-._/:+'` between letters or digits doesn't count, and nor
  does a final `+`.
- A clash shows one shortest chain, so removing that chain may uncover another.
- Where several alternatives work, the first that's written is taken.
- An unknown license in an alternative that isn't needed is reported, but the candidate still works.
- An unknown field, a repeated entry or a name that isn't declared is refused with its file and line.
  So are control characters, even in a comment, and parentheses that are nested 1,000 deep.
