#!/bin/sh
# Tests the built program, $PROGRAM, with a session.json that's a link. It runs in an empty folder.
set -eu

mkdir home dotfiles
echo '{"items":[{"id":"s","kind":"screen"}]}' > dotfiles/session.json

expect_refused() {
  ln -sfn "$1" home/session.json
  for command in 'run home true' 'status home' 'accept home' 'forget home s'; do
    code=0
    "$PROGRAM" $command > out 2>&1 || code=$?
    [ "$code $(cat out)" = "2 unloop: session.json is a link that leads out of the folder" ] \
      || { echo "$command, with a link to $1: exited with $code: $(cat out)"; exit 1; }
  done
}

echo "a link out of the folder is refused in one line"
expect_refused ../dotfiles/session.json
