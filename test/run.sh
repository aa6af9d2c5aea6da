#!/bin/sh
# Tests the built program, $PROGRAM, with real files, processes and signals. It runs in an empty
# folder.
set -eu

# expect_exit CODE COMMAND...: runs the command, and saves what it prints in the files out and err.
expect_exit() {
  expected_code=$1
  shift
  code=0
  "$@" > out 2> err || code=$?
  [ "$code" = "$expected_code" ] || { echo "$*: exited with $code: $(cat err)"; exit 1; }
}

expect_text() {
  grep -qF -- "$2" "$1" || { echo "expected '$2' in $1, but got: $(cat "$1")"; exit 1; }
}

fresh_session() {
  rm -rf home
  mkdir home
  cat > original <<'END'
{"items": [
  {"id": "left", "kind": "screen"},
  {"id": "mail", "kind": "workspace", "needs": ["left"]},
  {"id": "blur", "kind": "plugin"},
  {"id": "inbox", "kind": "window", "needs": ["mail"]},
  {"id": "clock", "kind": "window", "needs": ["mail", "blur"]}
]}
END
  cp original home/session.json
}

expect_blur_withheld() {
  expect_text out 'withheld plugin "blur": trial'
  expect_text out 'withheld window "clock": it needs "blur"'
  [ "$(wc -l < out)" = 2 ]
  cmp out home/unloop/withheld.txt
  cmp original home/session.json
}

echo "a crash is narrowed down to its item"
fresh_session
expect_exit 0 "$PROGRAM" run home sh -c '
  cd /; ulimit -c 0
  if grep -q "\"id\": \"blur\"" "$UNLOOP_SESSION"; then kill -SEGV $$; fi'
expect_text err 'failed: it was killed by SIGSEGV'
expect_blur_withheld

echo "other users can't read the copies of the session"
[ "$(stat -c %a home/unloop)" = 700 ]

echo "the search goes on when each crash kills the restorer too"
fresh_session
deaths=0
until sh -c 'export RESTORER=$$; exec "$@"' - "$PROGRAM" run home sh -c '
  if grep -q "\"id\": \"blur\"" "$UNLOOP_SESSION"; then kill -KILL $RESTORER; sleep 30; fi
' > out 2> err; do
  deaths=$((deaths + 1))
  [ $deaths -le 4 ]
done
[ $deaths = 4 ]
expect_blur_withheld

# Each start puts a new count in session.json. The last item is in a whole trial in mid-search too.
for signal in KILL TERM; do for bad in blur clock; do
  echo "the search goes on when each start rewrites the session, and $bad sends SIG$signal"
  fresh_session
  : > starts
  deaths=0
  until sh -c 'export RESTORER=$$; exec "$@"' - "$PROGRAM" run home sh -c '
    echo >> starts
    sed "1s/{/{\"starts\": $(wc -l < starts), /" original > home/session.json
    if grep -q "\"id\": \"$1\"" "$UNLOOP_SESSION"; then kill -$0 $RESTORER; sleep 30; fi
  ' $signal $bad > out 2> err; do
    deaths=$((deaths + 1))
    [ $deaths -le 10 ]
  done
  expect_text out "\"$bad\": trial"
  sed '1s/{/{"starts": 1, /' original | cmp - home/session.json
done; done

echo "a crash is seen in time, though what it leaves behind is slow to go"
echo '{"items": []}' > home/session.json
expect_exit 3 "$PROGRAM" run --settle 1500ms home sh -c '
  trap "" TERM; setsid sleep 30 & echo $! >> leftovers; exit 7'
expect_text err 'failed: it exited with 7'
for pid in $(cat leftovers); do [ ! -e /proc/$pid ]; done

echo "a suspended command hasn't started"
expect_exit 3 "$PROGRAM" run --settle 1s home sh -c 'kill -STOP $$'
expect_text err 'failed: it was suspended'

echo "after a kill, the next run waits until the old compositor is gone"
"$PROGRAM" run home sh -c 'trap "" TERM; echo $$ > old; sleep 30' 2> err &
for _ in $(seq 100); do [ -s old ] || sleep 0.1; done
kill -KILL $!
expect_exit 0 "$PROGRAM" run home sh -c '[ ! -e /proc/$(cat old) ] || touch overlapped'
[ ! -e overlapped ]

echo "at SIGTERM the desktop gets to save, and that's the next session"
fresh_session
"$PROGRAM" run --settle 200ms home sh -c '
  trap "sed -i s/inbox/drafts/ \$UNLOOP_SESSION; exit" TERM; touch up; sleep 30 & wait' 2> err &
for _ in $(seq 100); do { [ -e up ] && grep -q started err; } || sleep 0.1; done
kill -TERM $!
code=0
wait $! || code=$?
[ $code = 143 ]
expect_text home/session.json drafts
[ "$(ls home/unloop | grep -c copy-)" = 0 ]

echo "a desktop that crashes as it saves at SIGTERM leaves a copy of what it began with"
fresh_session
: > err
"$PROGRAM" run --settle 200ms home sh -c 'ulimit -c 0
  trap "sed -i s/inbox/drafts/ \$UNLOOP_SESSION; kill -SEGV $$" TERM
  touch trapped; sleep 30 & wait' 2> err &
for _ in $(seq 100); do { [ -e trapped ] && grep -q started err; } || sleep 0.1; done
kill -TERM $!
wait $! || true
expect_text home/session.json drafts
cmp original "$(grep -o '/.*/copy-.*json' err)"

echo "what a desktop saved before the restorer was killed isn't lost"
fresh_session
"$PROGRAM" run --settle 200ms home sh -c '
  sed -i s/inbox/drafts/ "$UNLOOP_SESSION"; touch saved; sleep 30' 2> err &
for _ in $(seq 100); do { [ -e saved ] && grep -qs started home/unloop/journal; } || sleep 0.1; done
kill -KILL $!
expect_exit 0 "$PROGRAM" run home sh -c 'cat "$UNLOOP_SESSION"'
expect_text out drafts

echo "a desktop that leaves a link in place of its file doesn't keep the user out"
fresh_session
expect_exit 0 "$PROGRAM" run home sh -c '
  cp "$UNLOOP_SESSION" "$UNLOOP_SESSION.1"; ln -sf "$UNLOOP_SESSION.1" "$UNLOOP_SESSION"'
expect_exit 0 "$PROGRAM" run home sh -c 'cat "$UNLOOP_SESSION"'
expect_text out inbox

echo "a save with items withheld is carried, though the restorer is killed"
fresh_session
"$PROGRAM" run --settle 1s home sh -c '
  if grep -q "\"id\": \"blur\"" "$UNLOOP_SESSION"; then exit 1; fi
  if grep -q inbox "$UNLOOP_SESSION"; then sed -i s/inbox/drafts/ "$UNLOOP_SESSION"; sleep 30; fi
' > list 2> err &
for _ in $(seq 300); do [ -s list ] || sleep 0.1; done
kill -KILL $!
expect_exit 0 "$PROGRAM" run home sh -c 'cp "$UNLOOP_SESSION" given'
expect_blur_withheld
expect_text given drafts
[ "$(grep -c trial err)" = 1 ]

echo "a revert from inside the desktop goes back to session.json"
expect_exit 0 "$PROGRAM" run home sh -c '
  "$0" revert home; sed -i s/drafts/sent/ "$UNLOOP_SESSION"' "$PROGRAM"
expect_exit 0 "$PROGRAM" run home sh -c 'cp "$UNLOOP_SESSION" given'
expect_text given inbox
expect_text "$(grep -o '/.*/copy-.*json' err)" sent

echo "forgets from inside the desktop, all at once, cover its save though the restorer is killed"
fresh_session
"$PROGRAM" run --settle 200ms home sh -c '
  for id in blur clock inbox; do "$0" forget home $id & done; wait
  sed -i s/window/plugin/ "$UNLOOP_SESSION"; touch asked; sleep 30' "$PROGRAM" 2> err &
for _ in $(seq 300); do { [ -e asked ] && grep -qs started home/unloop/journal; } || sleep 0.1; done
kill -KILL $!
expect_exit 0 "$PROGRAM" run home sh -c 'cp "$UNLOOP_SESSION" given'
[ "$(grep '"id"' given | cut -d '"' -f 4 | xargs)" = "left mail" ]
[ "$(grep -c plugin "$(grep forget err | grep -o '/.*/copy-.*json')")" = 3 ]
cmp original "$(grep 'last desktop' err | grep -o '/.*/copy-.*json')"
expect_exit 2 "$PROGRAM" forget home blur
expect_text err blur
