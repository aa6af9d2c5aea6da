# unloop
A compositor is the program that arranges a Linux desktop's windows. It can crash at every login because of one bad item in the saved session, such as a screen, a workspace, a window or a plugin. unloop gets you out of that loop. It starts the compositor with different parts of the session until it has found the item at fault, and then gives you the rest, with a list of what it withheld.

Each of those starts is called a *trial*. unloop notes it on disk first, so if a crash takes unloop or the whole machine with it, the next run carries on. The trial that you're left with is your *desktop*.

## Try it
A session is a JSON file named session.json, in a folder of its own. Each item has an `id`, a `kind`, and perhaps the ids of the items that it `needs`. unloop passes everything else on untouched. This is demo/session.json:

    {"items": [
      {"id": "laptop", "kind": "screen", "mode": "2256x1504"},
      {"id": "projector", "kind": "screen", "mode": "1920x1080"},
      {"id": "mail", "kind": "workspace", "needs": ["laptop"]},
      {"id": "talk", "kind": "workspace", "needs": ["projector"], "columns": 0},
      {"id": "inbox", "kind": "window", "needs": ["mail"]},
      {"id": "slides", "kind": "window", "needs": ["talk"]},
      {"id": "blur", "kind": "plugin"},
      {"id": "terminal", "kind": "window", "needs": ["mail", "blur"]}
    ]}

The script demo/compositor stands in for a compositor, and crashes on a workspace that has no columns. To build unloop and restore a copy of that session, run these commands from the top of this project:

    stet build -o tmp/unloop
    rm -rf tmp/desktop
    cp -r demo tmp/desktop
    tmp/unloop run --settle 1s tmp/desktop demo/compositor

`--settle 1s` says that the compositor has started once it has stayed up for a second. unloop reports each trial on standard error, and then prints what it withheld:

    unloop: trial 1, with 8 of 8 items, failed: it was killed by SIGFPE
    unloop: trial 2, with 8 of 8 items, failed: it was killed by SIGFPE
    unloop: trial 3, with 4 of 8 items, failed: it was killed by SIGFPE
    unloop: trial 4, with 2 of 8 items, started
    unloop: trial 5, with 3 of 8 items, started
    unloop: trial 6, with 3 of 8 items, started
    unloop: trial 7, with 4 of 8 items, failed: it was killed by SIGFPE
    unloop: trial 8, with 6 of 8 items, started
    withheld workspace "talk": trial 7 failed with it, and trial 6 started without it
    withheld window "slides": it needs "talk", which is withheld

The workspace is now *blamed*, so the next login goes straight to the six good items. session.json still has all eight. For a real desktop, have your login run `unloop run FOLDER COMMAND...` in place of the compositor.

## What to do about a withheld item
**You can mend it.** Edit session.json, and then run `accept`, so that unloop doesn't take your edit for the work of a crashing compositor. This brings all eight of the demo's items back:

    sed -i 's/"columns": 0/"columns": 2/' tmp/desktop/session.json
    tmp/unloop accept tmp/desktop
    tmp/unloop run --settle 1s tmp/desktop demo/compositor

**You can try it again,** as after a fix to the compositor, with `unloop retry FOLDER`.

**You can give it up** with `unloop forget FOLDER talk`. What needs it stays withheld until you forget that too, or make a new item with the same id.

**You can leave it.** It stays withheld, and what you do in the meantime is carried from one login to the next.

## Commands
| Command | What it does |
|-|-|
| `unloop run [options] FOLDER COMMAND...` | Restores FOLDER/session.json, and lasts as long as the desktop. |
| `unloop status FOLDER` | Lists the trials so far, what's withheld, and how much is carried over. |
| `unloop accept FOLDER` | Says that session.json, as it is now, is your own edit. |
| `unloop retry FOLDER` | Has the next run drop all blame, and try everything again. |
| `unloop forget FOLDER ID` | Has the next run take out the item with that id, and keep it in a copy. |
| `unloop revert FOLDER` | Has the next run give up the changes that are carried, and start over from session.json. |

Only one `run` can use a folder at a time, but the other commands also work from inside the desktop. Whenever unloop keeps something as a *copy*, that's a file named FOLDER/unloop/copy-DIGEST.json, which it never removes.

`run` exits with 0 if the desktop ended normally, 1 if it crashed after it had started, 2 for a problem with the arguments, the files or running the command, and 3 if the compositor fails even with no items and with each screen alone, or too erratically to blame any.

## What the compositor has to do
- **It loads the file that `$UNLOOP_SESSION` names, and saves to that name,** best by a rename. Each item in the file comes after those that it needs.
- **It starts with no items, or else with one screen.** Before giving up, unloop tries each screen alone, with what it needs, and goes on from the first that starts.
- **It doesn't fork into the background, or use the terminal for anything but printing.** It has started once it has stayed up for the settling time, or has exited with 0. `--settle` sets that time, which is 10s by default.
- **It can say when it's ready, so that hangs are found too.** Pass `--ready-within 30s`, and have it write a byte to descriptor `$UNLOOP_READY_FD` when the items are loaded. The settling time begins then.

One bad item among n takes about log₂ n + 5 trials, or about three times that if a screen has to be tried alone. A trial that starts while the search is still going is ended with SIGTERM. FOLDER/unloop/withheld.txt has the list of what's withheld, for the desktop to show.

## Saving and carrying
What a desktop saves becomes session.json only if nothing was withheld. Otherwise session.json isn't touched, and the save makes the *carried session*. That has all that the desktop saved, and then every item that was withheld from it, byte for byte. This happens even if the desktop or unloop then dies. What the search's other trials save never counts.

Later runs, `status` and `retry` go by the carried session, and each save with items withheld updates it. Once a desktop has all of it, as after a mend or a retry, that desktop's save becomes session.json and carrying ends. If it saves nothing, carrying goes on.

- **Blame carries too,** so the next login takes one trial, and trial numbers go on. A carried item that crashes the compositor is searched for like any other.
- **What you closed stays closed.** A withheld item that needs it is listed as needing one that isn't in the session.
- **A new item with a withheld one's id replaces it,** without its blame, as when you make that workspace again. You're told, and the old one is kept in a copy.
- In the list, `item 3` is the third in session.json. `carried item 3` came from a save, and is the third in the carried session.

While there's a carried session, `status` ends by comparing its items with session.json's:

    carried over: 2 added, 1 altered, 1 removed

**To undo it all, run `unloop revert FOLDER`.** If the next run finds a carried session, it keeps that as a copy, says where, and starts over from session.json. Otherwise nothing changes. You can ask from inside the desktop, and that covers its save too. A run that exits with 3 while changes are carried suggests this.

To mend a withheld item, edit session.json. If it came from a save and isn't there, revert and log in, and then put an edited version of that copy in place of session.json and accept it. The carried session itself, FOLDER/unloop/carried, isn't for editing. If it's too damaged to read, it's kept as a copy, and the run goes by session.json.

**A bad save doesn't cost the last session that worked.** The save still takes over. But the session that its desktop began with is kept as a copy in FOLDER/unloop, and you're told where, if the desktop crashed, unloop died in it, or the save fails a trial before it has given you a desktop. Until it has, each run that exits with 3 names that copy. To go back to it, revert if changes are carried, put the copy in place of session.json, and accept it. Ordinary logins leave no copy.

## Giving up an item
`unloop forget FOLDER ID` prints nothing. The next run takes out every item with exactly that id before its first trial, whether it's healthy, withheld or damaged. It keeps them in a copy, and says where. If no item has the id in the session that `status` goes by, `forget` exits with 2 and changes nothing.

- **It's a carried change, like closing the item,** even if nothing was carried before. Other blame stays, and trial numbers go on. `status` shows it after the next run.
- **What needs the item is kept, but withheld,** as needing one that isn't in the session.
- You can forget several items before a run, and ask from inside the desktop, which covers its save too. Asking twice is the same as once, and an id that's gone by then is passed over.
- It happens once. An item that you make with that id after that run is an ordinary one.
- `revert` cancels the forgets asked before it, and `retry` doesn't.

## When session.json changes
If a change to session.json stands, blame is forgotten, but your changes still carry. Whatever the edit added, altered or removed is as the edit left it, with added items last, and the rest stays as carried. Other members are matched by name, and items by id, or by their bytes if they have no id of their own. Spacing outside strings is no alteration.

If session.json changes while items are withheld, unloop assumes that the compositor wrote it. It puts the full session back afterward, and keeps the other version in FOLDER/unloop. So after you change it yourself, run `unloop accept FOLDER`, which makes your version the full session.

The first time that session.json changes during or just after a failed trial that had every item, the next run goes by the new version, and the old one is kept in FOLDER/unloop. From then until you've had a desktop, a further such change is handled as one is while items are withheld: the full session is put back, the other version is kept, you're told, and the search carries on. So **after you mend the file by hand, run `unloop accept FOLDER`.** unloop itself never undoes an accepted edit. A first change that leaves no session at all, such as an empty file, is put back like a further one.

While session.json is waiting to be put back, for any reason, `status` and `forget` go by the version that will be put back, and leave the file alone.

## When a session is damaged
An item is withheld without a trial if it's malformed, repeats an earlier id, needs an item that's missing, or is on a cycle of dependencies. That includes an item that isn't valid JSON, as with a NaN or a title that isn't UTF-8. It ends where its quotes and brackets close, and stays in session.json as it is.

A file that's empty, is cut short, is damaged outside its items or has an item that doesn't close isn't a session. **A run keeps such a file as a copy, puts back the last session that unloop read or wrote there, tells you, and goes on.** That's so whoever damaged it, so look in the copy if a slip of yours has cost you an edit. Blame, carrying and trial numbers stay. If unloop knows no such session, or can't replace the file, it refuses the file and leaves it alone.

Two spellings of one string are one id. Ids and names that differ in half a surrogate pair, such as `"caf\udce9"` and `"caf\udce8"`, are distinct, and messages show the half as a lowercase escape.

## Limits
unloop hasn't been tried with a real compositor.

### Finding the bad item
- A crash just after the settling time is never narrowed down, however often it comes. So allow enough time.
- Many bad items make a long search. Thirty of them took 187 trials.
- Of items that only crash together, the last is blamed. So a plugin that crashes with every window after it gets the windows blamed.
- A compositor that needs more than a single screen to start, such as two screens or a workspace, may get no desktop while any item is bad.

### Crashes that come and go
One chance failure, such as a power cut, can cost some trials but doesn't change who's blamed. But an item that crashes only some of the time can start twice by luck, and then **an innocent item may be blamed.** That one is tried again when the bad item is found, or after `unloop retry`. In a simulation of 300 users, each with one such item among 60, this many had an innocent item withheld:

| The item crashes, of 10 starts | 10 | 9 | 7 | 5 | 3 |
|-|-:|-:|-:|-:|-:|
| At the first login | 0 | 1 | 24 | 22 | 10 |
| At the 20th | 0 | 0 | 0 | 58 | 144 |

So don't trust the list for an item that crashes half the time or less. If the crash is only slow to come, a longer `--settle` makes it a sure one.

The same goes for a compositor that fails after each good start, as it may if SIGTERM leaves a stale socket. The bad item is found, but for 18 of its 60 possible places, innocent items are withheld with it.

### Saving
- A crash in mid-save loses that desktop's earlier saves, so a compositor should save by a rename.
- A desktop that's shut down within the settling time loses its save.
- If session.json changes to another session before or during a desktop with nothing withheld, in the same run, that desktop's save is only kept as a copy. Any carrying goes on without it.

### Editing and forgetting
- An accepted edit that's overwritten with the very bytes from before it isn't put back.
- Writing `"é"` as `"\u00e9"` is an alteration, so reformatting session.json can bring a forgotten item back.
- Deleting a replaced item from session.json removes its replacement too.
- `forget` can't name an item that's new in a desktop with nothing withheld, until that desktop's save has become session.json. Nor can it name a damaged item whose id can't be read, or an id that has NUL or half a surrogate pair.

### Files and descriptors
- If unloop can't write, as on a full disk, there's no desktop, because it runs no trial that it can't note.
- The compositor doesn't get the login's extra descriptors.
- A session.json that's made afresh doesn't keep a private mode.
- Running `forget` as root leaves files that only root can open.
- A read-only session.json is never replaced, even to put it back, unless unloop runs as root. A desktop's save is kept as a copy instead, and any carrying goes on. A compositor that leaves a new read-only one at each crash has the search start over each time, and can keep you from a desktop.
- The notes and the carried session have no checksum, so damage that leaves them readable is believed.

## What's proved and what's only tested
`stet prove` checks the proofs, and `stet test --scripts` runs the tests. Part of each rule below is proved, and the rest is only tested. These jobs, which several rules rely on, are only tested:
- **Getting from one run to the next.** Each proof is about one run. None says that a write survives a power cut, that a run finds what the last one left, or that only one run uses a folder.
- **Reading a session:** splitting it into its items and other members, finding an item's id in order to carry or forget it, and keeping halves of surrogate pairs apart.
- **Storing the carried session.** What a save or a forget does to a list of items is proved. That unloop starts from the right list, writes the result to disk and makes its trials from that is not.
- **What's in the copy** that a forget, a revert or a replaced item leaves.
- **Working out a file's path or its SHA-256.**

| Rule | Proved | Only tested |
|-|-|-|
| No item is restored without what it needs | The compositor's file has just the trial's items, unaltered. Each comes after all that it needs. | That no two of them have the same id. |
| Each trial is noted first | Each start has its own note, added beforehand, which lists just that trial's items. | Nothing but the jobs above. |
| Blame has evidence | When an item is blamed, its trial has failed twice, and the same trial without it has started twice. No other blamed item was in that trial. | That the search ends, finds the bad items and gets past one fluke. Handing blame on to a carried session. Blame can be wrong for crashes that come and go, as above. |
| unloop doesn't give up early | It only gives up the search after two failures in a row with no items and no start since, or at least 100 failures in all. A signal, a bad file or a command that can't be run can still end a run. | That each screen is tried alone first, and that the next run starts over. |
| The evidence is what happened | The search and the notes get each trial's own outcome. A resumed search has the trials that were read from the notes, in order, each with its own outcome. A trial that unloop died in counts as failed, even if the compositor hadn't begun. | Judging whether the compositor started, that SIGTERM or SIGHUP is a failure only the second time in a row, that every note is read, and when to resume. |
| The full session is safe | Before each trial, the session.json that the run began with is saved in a second file. unloop only replaces session.json with the save of a trial that started with nothing withheld, to put back the full session or your accepted edit, or when it has found no session there. Before it puts one back, it keeps a copy of the version that it found there. | That an overwritten session does get put back, and a good save does get kept. Telling a first change from a further one, which edit you accepted, and which session was the last in a damaged file. That `status` and `forget` go by what will be put back. That unloop's other files stay in FOLDER/unloop. |
| A bad save doesn't cost the last session that worked | Before unloop takes in a desktop's save, it writes the session that the desktop began with to a second file, if it finds that session. It only lets go of that file after a desktop. | Finding that session, that it's still held when the save fails, that it then becomes a copy and is named, and that ordinary logins leave none. |
| Carrying loses no withheld item | Merging a save gives the save's items first, and keeps every withheld item unaltered, unless the save has a new one with its id. A save is only carried after a trial that became your desktop. A revert only happens when you've asked, and after a copy is saved. | That the merge is given the right save, and told rightly what was withheld. The order of withheld items, that identical ones all stay, and that closed ones stay closed. Merging an edit, and the counts in `status`. |
| Forgetting takes only what you named | `forget` passes on just the id that you gave. A run takes out just the items with the ids that it finds requested. If there are any, it saves a copy, then writes the session, and only then drops the requests. | Storing and reading the requests, even from commands that run at the same time. That a run acts on them once, before its first trial. Refusing an unknown id, that other blame stays, and that a revert cancels them. |
| You get the rest, and a list | Your desktop has every usable item but the blamed ones and those that need them. unloop works out exactly which items it lacks, and saves a list before leaving you with it. | Which items are unusable, that damage in one costs no others, and the text of the list. |

The tests cut the power and fail a write at each step on a fake disk, and check the list against what a fake compositor saw, through random crashes, power cuts and signals. They check that the search ends in every rhythm of failures up to six starts long, and when starts rewrite session.json and crashes end unloop. They check runs of saves, edits, retries, reverts, forgets and damage against a plain model of carrying. They draw runs of good and bad saves, sessions for a compositor that needs a screen, and ids with halves of surrogate pairs. They put a stray byte at each place in a session. The scripts in test/ use real crashes, kills, hangs and links, and a session of 50,000 items.

## Finding your way in the code
src/main.stet has the commands, and src/restorer.stet runs the trials that src/search.stet chooses. src/basis.stet works out the session that a run goes by, src/saves.stet takes in what a desktop saves, and src/put_back.stet decides when session.json goes back to an earlier version. src/layout.stet lists the files in FOLDER/unloop, with what each holds and for how long.

A module's own tests are beside it. The tests of whole logins have a file for each rule. Those in src/tests/restorer run the restorer on a fake disk, and those in src/tests/main run the commands on a simulated machine. [NOTES.md](NOTES.md) has the rules that must always hold, and the finer ones that this page leaves out.
