# Reviews

## 2027-01-08, of 5e6e54d: no bug found

### What was tried
- 6,000 random products against a separate model, written for this review. They had cycles, repeated
  inclusions, nested expressions in mixed case, unknown licenses and up to three `--prefer` options.
  Every verdict, blocker, alternative, obligation and exit code agreed, and so did all 2,970 plans.
- About 30 odd expressions and arguments: prose, punctuation, invisible characters, `or later`, `WITH`,
  and preferences that are empty, unknown, not single or clashing. Parentheses 999 to 100,000 deep.
- Both example files cut short at every byte. Files that are doubled, swapped, in CRLF or UTF-16, or
  reached through a link or a pipe. A full and a closed output. Nothing panicked.
- Plans for three candidates. With 20,000 components they took 1 s if 300 are included directly, and
  19 to 32 s if all are. With 5,000, all included directly, they took 1.5 s.

### For the owner to decide
These follow the rules in README.md and NOTES.md, so they aren't counted as bugs, but they could hurt.

1. **Prose in a license line can hide a clash.** With the example table, link a component under
   `GPL-3.0-only and either Apache-2.0 or MIT`. The report says `MIT works`, takes it under MIT alone,
   and exits with 0, though a person would read the GPL as applying either way. The only sign is the
   unknown license `either Apache-2.0`. `Apache-2.0 or (any later version) AND GPL-3.0-only` loses
   its GPL too. You've settled that remarks aren't guessed at, but a script that reads only the exit
   code gets no warning.
2. **A preference that would clash is passed over silently.** With `--prefer GPL-3.0-only` and the
   candidate MIT, a linked `GPL-3.0-only OR Apache-2.0` is taken under Apache-2.0. That's safe, and is
   already the open question in NOTES.md.
3. **Commenting out only a license's heading gives its fields to the license above.** If MIT has no
   `conflicts` line, and the next entry's `conflicts: nothing` is left behind, then `MIT works` for a
   product that links GPL code, where it was undecided.
4. **A file that's cut short can still be valid.** A list that ends after `product lantern` is a
   product with no components, so `MIT works`, with no remark. A `conflicts` list that has lost its
   last item is believed too.
