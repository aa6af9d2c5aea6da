# Reviews

## 2027-01-07, of 45560e2
Tried on the built program: `forget` with odd ids, with reverts and edits, and 60 at once among runs; links, a pipe in place of a save, and notes and a carried session cut short; compositors that write session.json themselves; a kill, a failing write, SIGTERM to every process during a slow save, and one unloop inside another; 10,000 randomly damaged sessions, with damaged saves and edits after those that loaded; and 100 bad items among 5,000. Nothing panicked. Not tried: a real compositor, a real power cut, or any user but root.

### Bugs
**1. `status` shows no trials and nothing withheld, while a change to session.json is waiting to be put back.**

    mkdir d
    echo '{"starts":0,"items":[{"id":"s","kind":"screen"},{"id":"p","kind":"plugin"}]}' > d/session.json
    unloop run d sh -c '! grep -q plugin "$UNLOOP_SESSION"'
    unloop run --settle 200ms d sh -c 'sed -i s/:0/:1/ d/session.json; sleep 1; unloop status d'

- Right: trials 1 to 7, and `withheld plugin "p"`. README.md says that `status` lists the trials so far and what's withheld, and that a change made while items are withheld doesn't stand unless it's accepted. The desktop does lack `p`, and the next run is trial 8, with `p` still blamed.
- Seen: just `no trials of this session yet`, with exit 0. With a compositor that counts its starts in session.json, that's the answer inside every desktop. If unloop is killed, it stays so until the next run.
- If the compositor does `cp "$UNLOOP_SESSION" d/session.json` instead, `unloop forget d p` goes by the same wrong session, and exits with 2: `no item in the session has the id "p"`. With one added window carried, `status` also says `0 added`.

**2. Minor: for root, a read-only session.json is replaced.** As root, with a healthy session:

    chmod 444 d/session.json
    unloop run d sh -c 'echo "{\"items\":[]}" > "$UNLOOP_SESSION"'

- Right: session.json stays, and the save is kept as a copy. README.md says "A read-only session.json is never replaced", with no exception for root, as whom a kiosk may run.
- Seen: the save becomes session.json, still with mode 444, and nothing is said about it.

### For the owner to decide
README.md or NOTES.md allows each of these. Each was seen, and could hurt a user.
- **A chance crash can shrink the session, though the next trial works.** Trial 1 writes half of the items to session.json and crashes. Trial 2 starts with them all, and saves them with a new window. That save is only kept as a copy, and the next login has the half.
- **A desktop with nothing withheld has its save set aside if session.json changes at all,** even by an accepted blank line. So with a compositor that touches session.json at each start, changes carry while an item is withheld, and stop coming back once it's forgotten. They're in copies.
- **A crash in mid-save loses that desktop's earlier saves,** even one that `status` had counted, and no copy is kept. README.md says to "save over" the file, and doesn't advise a rename.
- **A desktop with nothing withheld that empties session.json as it crashes blocks every later login,** with exit 2. unloop/spare.json has the session, but neither the message nor README.md says so.
- **If unloop can't write, there's no desktop,** even for a healthy session.
- **Forgetting the only screen gives an empty desktop,** with no warning from `forget`. This is the open question in NOTES.md.
- **Reformatting session.json can bring a forgotten item back, silently,** while the forget is still carried. `python3 -m json.tool` did, by writing the title "café" as "caf\u00e9".
- **A saved item whose id can't be read can't be forgotten or edited out.** Each login that saves it adds another to the list, and carrying can't end without a revert.
- **A window that's new in a desktop with nothing withheld can't be forgotten from inside it,** even after a save.
- **An item that crashes 3 starts in 10 gets others blamed.** After 20 logins with 60 items, 13 of 30 users had an innocent one withheld, much as README.md says.
- **A session.json that links out of the folder,** as into a folder of dotfiles, **blocks the login,** with advice to edit package.stet.

## 2027-01-07, second review, of 2e117bc
Looked where the review above didn't, on the built program: what the compositor inherits (environment, limits, signals, descriptors); odd arguments, durations and folder names; a terminal's Ctrl-C, Ctrl-\ and hangup, `nohup`, and closed or full output; a slow save behind a wrapper script; odd but valid JSON, such as escapes, huge numbers and 20,000 levels of nesting; and files' modes and owners. For size: notes of 20,000 logins, a 100 MB session, a cycle of 50,000 items, and 300 items that are all bad. Also 400 random users of six logins each, against a model, with saves, forgets and retries, crashes that end unloop by SIGKILL, SIGTERM or SIGHUP, and compositors that rewrite session.json. All got the right desktop and list. Nothing panicked or was slow. Not tried: a real compositor, a real power cut, or any user but root.

### Bugs
**1. Ids that differ only in half a surrogate pair are taken for one id.** They're rare, but that's how Python writes a file name that isn't UTF-8, and how JavaScript writes a title that's cut inside an emoji.

    mkdir d
    printf '%s' '{"items":[{"id":"caf\udce9","kind":"workspace"},{"id":"x","kind":"window","needs":["caf\udce8"]}]}' > d/session.json
    unloop run d sh -c 'cat "$UNLOOP_SESSION"'

- Right: `x` is withheld, since no item has the id that it needs. SPEC.md says "No item is restored without the items it depends on."
- Seen: the compositor is given both items, nothing is listed, and the exit code is 0.
- Put a healthy workspace `"caf\udce8"` second. It's withheld, as `an earlier item has the id "caf�"`, and `x` is still restored without it.
- Then `unloop forget d 'caf�'` exits with 0, and the next run takes out both workspaces, though neither has that id. TICKET.md says "Ids match exactly". In the same way, a saved `"a\ud83c"` replaces a withheld `"a\ud83d"`.
- A top-level member named `"hi \ud83d"` reaches the compositor as `"hi �"`, though README.md says that it's passed on untouched.

**2. Minor: an accepted edit isn't put back if it's overwritten with the very bytes from before it,** as by a compositor that writes back at exit what it read at the start. Here the command plays both the user and the compositor:

    mkdir d
    echo '{"items":[{"id":"s","kind":"screen"},{"id":"p","kind":"plugin","x":NaN}]}' > d/session.json
    unloop run d sh -c 'old=$(cat d/session.json); sed -i s/NaN/1/ d/session.json; unloop accept d; echo "$old" > d/session.json'

- Right: the mended version is put back, and the user is told. README.md says that `accept` "makes your version the full session", and that the full session is put back after a change while items are withheld. That does happen with `echo "$old "`, which has one more space.
- Seen: the NaN stays, nothing is said, and the next login withholds the item again. The edit is only in a copy. If this is meant to let a user undo an edit without accepting again, no document says so.

### For the owner to decide
The documents allow each of these, or don't speak of it. Each was seen, and could hurt a user.
- **A desktop that's shut down within the settling time loses its save, and no copy is kept.** README.md advises a longer `--settle` for slow crashes, so with `--settle 2m` that's up to two minutes of real work.
- **One bad save by a desktop with nothing withheld can cost the last good session for good.** unloop/spare.json has it only until the next login. Seen with a compositor that saves half of its items and crashes just after the settling time. Also seen with a saved top-level member that crashes it, after which every login exits with 3, and there's nothing to revert to.
- **The compositor doesn't get the descriptors that the login passed, and its descriptor 3 is unloop's lock.** It does get variables such as `WAYLAND_SOCKET=3`. A command that worked by itself then failed every trial, and was said to fail "even with no items".
- **A compositor that can't start without a screen may never get a desktop.** With two plugins, a screen and one bad window, in that order, no trial has the screen without the window, and every login exits with 3. README.md does say that a trial may have no items.
- **A private session.json can become readable by all.** If it has mode 600 and the compositor removes it while items are withheld, it's put back with 644. A first save with mode 600 also becomes a session.json with 644.
- **`forget` as root, in a user's folder, leaves files that only root can open:** unloop/forget.lock with mode 600, and unloop/ with 700 if it's new. That looks set to block the user's logins, but I couldn't try it as that user.
- **Deleting a broken item from session.json also removes the good one that has replaced it.** Make a blamed workspace again, and then tidy the old one out of the file. The new one goes too, and its windows are withheld. The user is told, and there's a copy.
- **Many bad items make for a long search.** 30 windows that all crash took 187 trials, of which 32 started, so that's over five minutes at the default settling time.
