# Reviews

## 2027-01-07, of 45560e2
Tried on the built program: `forget` with odd ids, with reverts and edits, and 60 at once among runs; links, a pipe in place of a save, and notes and a carried session cut short; compositors that write session.json themselves; a kill, a failing write, SIGTERM to every process during a slow save, and one unloop inside another; 10,000 randomly damaged sessions, with damaged saves and edits after those that loaded; and 100 bad items among 5,000. Nothing panicked. Not tried: a real compositor, a real power cut, or any user but root.

### Bugs
**1. `status` shows no trials and nothing withheld, while a change to session.json is waiting to be put back.**

    mkdir d
    echo '{"starts":0,"items":[{"id":"s","kind":"screen"},{"id":"p","kind":"plugin"}]}' > d/session.json
    unloop run d sh -c '! grep -q plugin "$UNLOOP_SESSION"'
    unloop run --settle 200ms d sh -c 'sed -i s/:0/:1/ d/session.json; sleep 1; unloop status d'

- Right: trials 1 to 7, and `withheld plugin "p"`. README.md says that `status` lists the trials so far and what's withheld, and that a change made while items are withheld doesn't stand unless it's accepted. The desktop does lack `p`, and the next run is trial 8, with `p` still blamed.
- Seen: just `no trials of this session yet`, with exit 0. With a compositor that counts its starts in session.json, that's the answer inside every desktop. If unloop is killed, it stays so until the next run.
- If the compositor does `cp "$UNLOOP_SESSION" d/session.json` instead, `unloop forget d p` goes by the same wrong session, and exits with 2: `no item in the session has the id "p"`. With one added window carried, `status` also says `0 added`.

**2. Minor: for root, a read-only session.json is replaced.** As root, with a healthy session:

    chmod 444 d/session.json
    unloop run d sh -c 'echo "{\"items\":[]}" > "$UNLOOP_SESSION"'

- Right: session.json stays, and the save is kept as a copy. README.md says "A read-only session.json is never replaced", with no exception for root, as whom a kiosk may run.
- Seen: the save becomes session.json, still with mode 444, and nothing is said about it.

### For the owner to decide
README.md or NOTES.md allows each of these. Each was seen, and could hurt a user.
- **A chance crash can shrink the session, though the next trial works.** Trial 1 writes half of the items to session.json and crashes. Trial 2 starts with them all, and saves them with a new window. That save is only kept as a copy, and the next login has the half.
- **A desktop with nothing withheld has its save set aside if session.json changes at all,** even by an accepted blank line. So with a compositor that touches session.json at each start, changes carry while an item is withheld, and stop coming back once it's forgotten. They're in copies.
- **A crash in mid-save loses that desktop's earlier saves,** even one that `status` had counted, and no copy is kept. README.md says to "save over" the file, and doesn't advise a rename.
- **A desktop with nothing withheld that empties session.json as it crashes blocks every later login,** with exit 2. unloop/spare.json has the session, but neither the message nor README.md says so.
- **If unloop can't write, there's no desktop,** even for a healthy session.
- **Forgetting the only screen gives an empty desktop,** with no warning from `forget`. This is the open question in NOTES.md.
- **Reformatting session.json can bring a forgotten item back, silently,** while the forget is still carried. `python3 -m json.tool` did, by writing the title "café" as "caf\u00e9".
- **A saved item whose id can't be read can't be forgotten or edited out.** Each login that saves it adds another to the list, and carrying can't end without a revert.
- **A window that's new in a desktop with nothing withheld can't be forgotten from inside it,** even after a save.
- **An item that crashes 3 starts in 10 gets others blamed.** After 20 logins with 60 items, 13 of 30 users had an innocent one withheld, much as README.md says.
- **A session.json that links out of the folder,** as into a folder of dotfiles, **blocks the login,** with advice to edit package.stet.
