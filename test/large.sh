#!/bin/sh
# Runs the built program, $PROGRAM, on inputs with far too many chains or alternatives to list.
set -eu

cat > table <<END
obligation share
  means: share alike
  passes: copied, linked
license Shared
  imposes: share
  conflicts: nothing
license Open
  imposes: nothing
  conflicts: share
END

# A ladder of 100,000 components has 2^50,000 chains to the one at its foot.
awk 'BEGIN {
  print "product app\n  linked: a1, b1"
  for (rung = 1; rung <= 50000; rung++) {
    below = rung < 50000 ? "a" (rung + 1) ", b" (rung + 1) : "foot"
    print "component a" rung "\n  license: Shared OR Open\n  copied: " below
    print "component b" rung "\n  license: Open\n  linked: " below
  }
  print "component foot\n  license: Shared"
}' > ladder
"$PROGRAM" ladder table Open Shared > out
grep -qx 'Open is blocked by 1 component:' out
grep -qx 'Shared works.' out
[ "$(grep -F -- '-> foot' out | wc -w)" -eq 100003 ]

# An expression with 2^100,000 alternatives, and one that's nested as deeply as is allowed.
awk 'BEGIN {
  printf "product app\n  linked: wide, deep\ncomponent wide\n  license: "
  for (i = 0; i < 100000; i++) printf "(Open OR Odd%d) AND ", i
  printf "Shared\ncomponent deep\n  license: "
  for (i = 0; i < 999; i++) printf "Shared OR Open AND ("
  printf "Shared"
  for (i = 0; i < 999; i++) printf ")"
}' > expressions
"$PROGRAM" expressions table Open Shared > out
grep -qx 'Open is blocked by 2 components:' out
[ "$(grep -c ', in wide$' out)" -eq 100000 ]
