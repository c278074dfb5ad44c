# Notes

## Open questions about the spec
- **Can two components conflict with each other?** The spec only speaks of clashes with the license
  that the owners want, so a conflict is between an obligation and a candidate. A component's
  obligations aren't compared with a sibling's license, or with that of a component in between.
- **Does an unknown license matter in a build-only component?** Saying no would be a legal judgment
  that isn't in the table, so it leaves the candidate undecided, as it would anywhere else.
- **Does the table's silence mean that there's no conflict?** Only for a license that has a
  `conflicts` line. Without one, the lawyer hasn't assessed it as a candidate, and it's undecided.

## Rules that must always hold
1. We're never told that a candidate works unless every component can be taken under licenses that
   the table knows, with no conflicting obligation reaching our product.
2. A component that offers a choice blocks a candidate only if every alternative does.
3. Every blocked candidate is reported, with every component that blocks it.
4. A license that the table doesn't have is always reported as unknown.
5. Every chain shown leads from our product to the component responsible, by inclusions that we
   declared.
6. Every legal judgment is our lawyer's: what a license imposes, what an exception changes, which
   inclusions an obligation passes through, and what it conflicts with.
