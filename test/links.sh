#!/bin/sh
# Tests the built program, $PROGRAM, with a session.json that's a link. It runs in an empty folder.
set -eu

mkdir home dotfiles
echo '{"items":[{"id":"s","kind":"screen"}]}' > dotfiles/session.json

expect_refused() {
  ln -sfn "$1" home/session.json
  for command in 'run home true' 'status home' 'accept home' 'forget home s'; do
    code=0
    "$PROGRAM" $command > out 2>&1 || code=$?
    [ "$code $(cat out)" = "2 unloop: session.json is a link that leads out of the folder" ] \
      || { echo "$command, with a link to $1: exited with $code: $(cat out)"; exit 1; }
  done
}

echo "a link out of the folder is refused in one line"
expect_refused ../dotfiles/session.json

echo "so is one that gets out in any other way, whether or not there's a file"
mkdir home/inner home2
ln -s ../dotfiles home/out
ln -s ../../dotfiles/session.json home/inner/hop
for target in "$PWD/dotfiles/session.json" ../dotfiles/gone ../home2/gone out/session.json \
  inner/hop inner/../../dotfiles/session.json out/../gone .. /; do
  expect_refused "$target"
done

echo "a link that ends up in the folder is followed, however it's spelled"
cp dotfiles/session.json home/inner/real.json
ln -s inner home/in
ln -s ../in/real.json home/inner/back
ln -s home alias
for target in inner/real.json ./inner//real.json in/real.json inner/back ../home/inner/real.json \
  "$(pwd -P)/home/inner/real.json" "$PWD/alias/inner/real.json"; do
  ln -sfn "$target" home/session.json
  "$PROGRAM" run "$PWD/alias" sh -c 'cat "$UNLOOP_SESSION"' 2> err | grep -q screen \
    || { echo "with a link to $target: $(cat err)"; exit 1; }
done

echo "a link to a missing file in the folder is an empty session, and a loop is refused"
ln -sfn inner/gone home/session.json
[ "$("$PROGRAM" status home)" = "no trials of this session yet" ]
ln -sfn session.json home/session.json
if "$PROGRAM" status home 2> err; then exit 1; fi
grep -q invalid err
