# Reviews

## 2027-01-08, of 5e6e54d: no bug found

### What was tried
- 6,000 random products against a separate model, written for this review. They had cycles, repeated
  inclusions, nested expressions in mixed case, unknown licenses and up to three `--prefer` options.
  Every verdict, blocker, alternative, obligation and exit code agreed, and so did all 2,970 plans.
- About 30 odd expressions and arguments: prose, punctuation, invisible characters, `or later`, `WITH`,
  and preferences that are empty, unknown, not single or clashing. Parentheses 999 to 100,000 deep.
- Both example files cut short at every byte. Files that are doubled, swapped, in CRLF or UTF-16, or
  reached through a link or a pipe. A full and a closed output. Nothing panicked.
- Plans for three candidates. With 20,000 components they took 1 s if 300 are included directly, and
  19 to 32 s if all are. With 5,000, all included directly, they took 1.5 s.

### For the owner to decide
These follow the rules in README.md and NOTES.md, so they aren't counted as bugs, but they could hurt.

1. **Prose in a license line can hide a clash.** With the example table, link a component under
   `GPL-3.0-only and either Apache-2.0 or MIT`. The report says `MIT works`, takes it under MIT alone,
   and exits with 0, though a person would read the GPL as applying either way. The only sign is the
   unknown license `either Apache-2.0`. `Apache-2.0 or (any later version) AND GPL-3.0-only` loses
   its GPL too. You've settled that remarks aren't guessed at, but a script that reads only the exit
   code gets no warning.
2. **A preference that would clash is passed over silently.** With `--prefer GPL-3.0-only` and the
   candidate MIT, a linked `GPL-3.0-only OR Apache-2.0` is taken under Apache-2.0. That's safe, and is
   already the open question in NOTES.md.
3. **Commenting out only a license's heading gives its fields to the license above.** If MIT has no
   `conflicts` line, and the next entry's `conflicts: nothing` is left behind, then `MIT works` for a
   product that links GPL code, where it was undecided.
4. **A file that's cut short can still be valid.** A list that ends after `product lantern` is a
   product with no components, so `MIT works`, with no remark. A `conflicts` list that has lost its
   last item is believed too.

## 2027-01-08, of df2475c: no bug found

This review looked where the one above didn't.

### What was tried
- Every expression of up to five tokens, from two licenses, `AND`, `or`, `WITH`, `later` and the
  parentheses, and every valid one of up to seven: 72,728 in all. A separate parser agreed on each
  refusal, verdict and unknown license. Each expression that a report printed read back the same.
- 3,000 random products, each also written with other spacing, line ends, comments, split lists and
  order of fields, and with the table shuffled and its licenses in another case. The report never
  changed. Every chain was declared and shortest, and each blamed license had all of its clashes.
- Options in every position, misspelled or without a value, and odd file names. Mistakes in the table,
  such as `nothing` in a longer list, a wrapped line, or one license in two spellings. Names like
  `org.foo:bar:1.0` and `#1`, a product that includes itself, and lookalike and control characters.
- An input and a reader that stall for 70 s, a non-blocking output, and a full standard error.
- With 20,000 components, 100 candidates took 5 s and 850 MB. 700 preferences, a table of 20,000
  licenses, and a line of 200,000 inclusions each took under a second.

### For the owner to decide
None of these is counted as a bug. The first is the one most likely to hurt.

1. **A plan can clear a candidate while a clash remains inside a component.** Use the example table.
   The product copies `storage`, under Apache-2.0, which copies `runtime`, under `GPL-2.0-only WITH
   Classpath-exception-2.0`. The plan says to link `storage`, and that MIT would then work. Yet the same
   table blocks Apache-2.0 for `storage` if that is checked as a product, and the promise doesn't mention
   the copyleft. You've settled that components aren't checked against each other, but README.md only
   says so in its part about proofs.
2. **A license whose name has `and` or `or` can't be put in the table.** `license Common Development and
   Distribution License` is refused, and in a component it's read as two unknown licenses. Likewise
   `GNU Library or Lesser General Public License` is read as a choice. They have to be renamed by hand.
3. **A name that begins with a word like `Higher` or `Up` swallows the `OR` before it.** A linked
   `MIT OR Higher Logic License AND GPL-3.0-only` blocks MIT, though it offers MIT. That follows the rule
   for `or later` in NOTES.md. The joined name is reported as unknown, and parentheses avoid it.
4. **A plan can drop far more than it has to, as README.md warns.** Say `A`'s conflict only passes by
   copying, and `B`'s only by linking. The product copies `s`, under `A OR B`, and links three components
   that link `s`. The plan drops all three, though changing `s` to linked would do.
5. **A plan can take longer than README.md's "a few seconds".** With 20,000 components, 300 included
   directly, and conflicts that pass in all seven ways, one took 2 s with 120,000 inclusions and 20 s with
   620,000. With 120,000, and six conflicting licenses in every component, it took 15 s.
6. **NOTES.md says that control characters are refused, but a few are taken as space at a line's ends.**
   A form feed before or after `product p`, an extra CR after it, and U+0085 after a comment are all
   accepted. Inside a line they're refused, and I found no way to hide anything with one.
