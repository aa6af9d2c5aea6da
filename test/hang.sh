#!/bin/sh
# Tests --ready-within on the built program, $PROGRAM. It runs in an empty folder.
set -eu

mkdir home
cat > home/session.json <<'END'
{"items": [{"id": "left", "kind": "screen"}, {"id": "blur", "kind": "plugin"}]}
END

echo "an item that hangs the compositor is found"
"$PROGRAM" run --ready-within 2s --settle 200ms home sh -c '
  if grep -q blur "$UNLOOP_SESSION"; then sleep 30; fi
  echo >&$UNLOOP_READY_FD; sleep 0.5' > out 2> err
grep -q "failed: it wasn't ready in time" err
[ "$(cat out)" = 'withheld plugin "blur": trial 5 failed with it, and trial 4 started without it' ]

# expect_first_trial TEXT SCRIPT
expect_first_trial() {
  "$PROGRAM" retry home
  "$PROGRAM" run --ready-within 20s --settle 20s home sh -c "$2" > out 2> err || true
  [ "$(head -n 1 err)" = "unloop: trial 1, with 2 of 2 items, $1" ] || { cat err; exit 1; }
}

echo "a command has to be ready, and then not crash"
expect_first_trial 'started' 'echo >&3'
expect_first_trial 'failed: it exited before it was ready' 'exit 0'
expect_first_trial 'failed: it exited with 4' 'exit 4'
expect_first_trial 'failed: it exited with 5' 'echo >&3; sleep 0.1; exit 5'
