#!/bin/sh
# Runs the built program, $PROGRAM, on inputs with far too many chains or alternatives to list.
set -eu

cat > table <<END
obligation share
  means: share alike
  passes: copied, linked
license Shared
  imposes: share
  conflicts: nothing
license Open
  imposes: nothing
  conflicts: share
END

# A ladder of 100,000 components has 2^50,000 chains to the one at its foot.
awk 'BEGIN {
  print "product app\n  linked: a1, b1"
  for (rung = 1; rung <= 50000; rung++) {
    below = rung < 50000 ? "a" (rung + 1) ", b" (rung + 1) : "foot"
    print "component a" rung "\n  license: Shared OR Open\n  copied: " below
    print "component b" rung "\n  license: Open\n  linked: " below
  }
  print "component foot\n  license: Shared"
}' > ladder
"$PROGRAM" ladder table Open Shared > out
grep -qx 'Open is blocked by 1 component:' out
grep -qx 'Shared works.' out
[ "$(grep -F -- '-> foot' out | wc -w)" -eq 100003 ]

# An expression with 2^100,000 alternatives, and one that's nested as deeply as is allowed.
awk 'BEGIN {
  printf "product app\n  linked: wide, deep\ncomponent wide\n  license: "
  for (i = 0; i < 100000; i++) printf "(Open OR Odd%d) AND ", i
  printf "Shared\ncomponent deep\n  license: "
  for (i = 0; i < 999; i++) printf "Shared OR Open AND ("
  printf "Shared"
  for (i = 0; i < 999; i++) printf ")"
}' > expressions
"$PROGRAM" expressions table Open Shared > out
grep -qx 'Open is blocked by 2 components:' out
[ "$(grep -c ', in wide$' out)" -eq 100000 ]

cat >> table <<END
obligation share-copies
  means: share what it's copied into
  passes: copied
license Weak
  imposes: share-copies
license Closed
  imposes: nothing
  conflicts: share, share-copies
END

# A plan for 20,000 components. The product copies 300 of them, which all lead to the rest, so every
# trial meets the whole list. Each odd one can be linked, and each even one has to go.
awk 'BEGIN {
  print "product app"
  for (i = 1; i <= 300; i++) print "  copied: own" i
  for (i = 1; i <= 300; i++) {
    print "component own" i "\n  license: " (i % 2 ? "Weak" : "Shared") "\n  linked: core1"
  }
  for (i = 1; i <= 19700; i++) {
    print "component core" i "\n  license: Shared OR Weak"
    print "  copied: core" (i % 19700 + 1) ", core" (i * 7 % 19700 + 1)
  }
}' > shared-core
timeout 60 "$PROGRAM" --unblock shared-core table Closed Shared > out
grep -qx 'To unblock Closed, make 300 changes:' out
[ "$(grep -c '^  change app -copied-> own[0-9]*[13579] to linked$' out)" -eq 150 ]
[ "$(grep -c '^  drop app -copied-> own[0-9]*[02468]$' out)" -eq 150 ]
[ "$(grep -c '^    because of own[0-9]*$' out)" -eq 300 ]
grep -qx 'With these changes, Closed would work.' out
[ "$(grep -c '^    core[0-9]* under Weak$' out)" -eq 19700 ]

# A preference reaches every rung of the ladder.
timeout 60 "$PROGRAM" --prefer Open ladder table Shared > out
[ "$(grep -c '^    a[0-9]* under Open$' out)" -eq 50000 ]
grep -qx '      from foot' out

# It reaches each of 100,000 ORs, and the end of a long run that is nested as deeply as is allowed.
awk 'BEGIN {
  printf "product app\n  linked: wide, deep\ncomponent wide\n  license: "
  for (i = 0; i < 100000; i++) printf "(Shared OR Open) AND "
  printf "Weak\ncomponent deep\n  license: "
  for (i = 0; i < 999; i++) printf "Shared OR ("
  for (i = 0; i < 100000; i++) printf "Weak OR "
  printf "Open"
  for (i = 0; i < 999; i++) printf ")"
}' > runs
timeout 60 "$PROGRAM" --prefer Closed --prefer Open --prefer Weak runs table Shared > out
grep -qx '    wide under Open AND Weak' out
grep -qx '    deep under Open' out
