#!/bin/sh
# Runs the built program, $PROGRAM, on a session far larger than any desktop's. It runs in an empty
# folder.
set -eu

# 50,000 items, saved in reverse, of which the first half are one long chain of dependencies.
mkdir home
awk 'BEGIN {
  print "{\"items\": ["
  for (n = 49999; n >= 0; n--) {
    needs = n > 0 && n < 25000 ? "\"w" (n - 1) "\"" : ""
    bad = n == 24000 || n == 31337 ? ", \"is_bad\": true" : ""
    printf "{\"id\": \"w%d\", \"kind\": \"window\", \"needs\": [%s]%s}%s\n", n, needs, bad, n ? "," : ""
  }
  print "]}"
}' > home/session.json
cp home/session.json original

"$PROGRAM" run --settle 1m home sh -c '! grep -q is_bad "$UNLOOP_SESSION"' > out 2> err
[ "$(wc -l < out)" = 1001 ]
[ "$(grep 'failed with it' out | cut -d '"' -f 2 | xargs)" = "w31337 w24000" ]
[ "$(wc -l < err)" -le 42 ]
"$PROGRAM" status home | grep withheld | cmp - out
cmp original home/session.json

# A desktop alters every item that it has, and then an edit mends the two bad ones.
"$PROGRAM" run --settle 1m home sh -c 'sed -i s/window/plugin/ "$UNLOOP_SESSION"' 2> err | cmp - out
"$PROGRAM" run --settle 1m home true 2> err | cmp - out
[ "$(wc -l < err)" = 1 ]
[ "$("$PROGRAM" status home | tail -n 1)" = "carried over: 0 added, 48999 altered, 0 removed" ]
sed 's/is_bad/is_good/' original > home/session.json
"$PROGRAM" run --settle 1m home sh -c 'echo >> "$UNLOOP_SESSION"' > out 2> err
[ ! -s out ]
[ "$(grep -c plugin home/session.json) $(grep -c window home/session.json)" = "48999 1001" ]

# Forgetting a link of the chain leaves the 999 after it without what they need.
for id in w24000 w49999; do "$PROGRAM" forget home $id; done
"$PROGRAM" run --settle 1m home true > out 2> err
[ "$(wc -l < out)" = 999 ]
[ "$("$PROGRAM" status home | tail -n 1)" = "carried over: 0 added, 0 altered, 2 removed" ]

# A file that's cut short is put back, and status goes by that meanwhile.
"$PROGRAM" status home > before
cp home/session.json whole
head -c 1000000 whole > home/session.json
"$PROGRAM" status home | cmp - before
"$PROGRAM" run --settle 1m home true 2> err | cmp - out
cmp whole home/session.json

# A compositor needs a screen, the only one is last, and every id has half a surrogate pair.
rm -r home/unloop
sed 's/"w\([0-9]\)/"\\udce9\1/g; s/24000"\(.*\), "is_bad": true/24000"\1/
  s/^]}/, {"id": "s", "kind": "screen"}]}/' original > home/session.json
"$PROGRAM" run --settle 1m home sh -c '
  grep -q screen "$UNLOOP_SESSION" && ! grep -q is_bad "$UNLOOP_SESSION"' > out 2> err
[ "$(cut -d : -f 1 out)" = 'withheld window "\udce931337"' ]
