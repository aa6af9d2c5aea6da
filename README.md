# unloop
Gets a Linux desktop out of a crash loop. It feeds the saved screens, workspaces, windows and plugins to your compositor, and if that keeps crashing as it starts, it narrows the crash down to the item at fault. You get the rest of the session, and a list of what was withheld. Each trial is noted on disk first, so if a crash takes unloop or the whole machine with it, the next run carries on.

    stet build -o tmp/unloop
    cp -r demo tmp/desktop
    tmp/unloop run --settle 1s tmp/desktop demo/compositor

After eight trials, the demo prints:

    withheld workspace "talk": trial 7 failed with it, and trial 6 started without it
    withheld window "slides": it needs "talk", which is withheld

| Command | What it does |
|-|-|
| `unloop run [options] FOLDER COMMAND...` | Restores FOLDER/session.json, and lasts as long as the desktop. Have your login run this in place of the compositor. |
| `unloop status FOLDER` | Lists the trials so far, what's withheld, and how much is carried over. |
| `unloop retry FOLDER` | Has the next run try everything again, as after a fix to the compositor. |
| `unloop accept FOLDER` | Says that session.json, as it is now, is your own edit. Run it after mending the file by hand (see When session.json changes). |
| `unloop forget FOLDER ID` | Has the next run take out the item with that id, and keep it in a copy. |
| `unloop revert FOLDER` | Has the next run give up the changes that are carried, and start over from session.json. It cancels the forgets asked before it. |

`run` exits with 0 if the desktop ended normally, 1 if it crashed after it had started, 2 for a problem with the arguments, the files or running the command, and 3 if the compositor fails even with no items, or too erratically to blame any.

## What the compositor has to do
A session is JSON, like [demo/session.json](demo/session.json). Each of its `items` has an `id`, a `kind` (screen, workspace, window or plugin) and perhaps the ids that it `needs`. Everything else is passed on untouched.

An item that isn't valid JSON, as with a NaN or a title that isn't UTF-8, is withheld without a trial, and stays in session.json as it is. It ends where its quotes and brackets close, with a backslash in quotes escaping the next byte. **A file that's empty, is cut short or is damaged outside its items is refused** and left alone, as is one with an item that doesn't close, so you have to mend that yourself, unless a trial left it so and it's put back (see below).

- **Load the file that `$UNLOOP_SESSION` names, and save over that file.** Each item in it comes after those that it needs. It may have no items.
- **Don't fork into the background, or use the terminal for anything but printing.** It has started once it has stayed up for `--settle` (10s by default), or exited with 0. A later crash isn't a failed start, so allow enough time.
- **To have hangs found too,** pass `--ready-within 30s`, and write a byte to descriptor `$UNLOOP_READY_FD` when the items are loaded. The settling time begins then.

One bad item among n takes about log₂ n + 5 trials. A trial that starts while the search is still going is ended with SIGTERM. FOLDER/unloop/withheld.txt has the list, for the desktop to show.

## Crashes that come and go
One chance failure, such as a power cut, can cost some trials but doesn't change who's blamed. But an item that crashes only some of the time can start twice by luck, and then **an innocent item may be blamed.** That one is tried again when the bad item is found, or after `unloop retry`. In a simulation of 300 users, each with one such item among 60, this many had an innocent item withheld:

| The item crashes, of 10 starts | 10 | 9 | 7 | 5 | 3 |
|-|-:|-:|-:|-:|-:|
| At the first login | 0 | 1 | 24 | 22 | 10 |
| At the 20th | 0 | 0 | 0 | 58 | 144 |

So don't trust the list for an item that crashes half the time or less. If the crash is only slow to come, a longer `--settle` makes it a sure one.

The same goes for a compositor that fails after each good start, as it may if SIGTERM leaves a stale socket. The bad item is found, but for 18 of its 60 possible places, innocent items are withheld with it.

## Saving
What a desktop saves becomes session.json only if nothing was withheld. Otherwise it makes the **carried session**: all that the desktop saved, and then every item that was withheld from it, byte for byte. That's so even if the desktop or unloop then dies. What the search's other trials save never counts, and session.json isn't touched.

Later runs, `status` and `retry` go by the carried session, and each such save updates it. Once a desktop has all of it, as after a mend or a retry, that desktop's save becomes session.json and carrying ends. If it saves nothing, carrying goes on.

- **Blame carries too,** so the next login takes one trial, and trial numbers go on. A carried item that crashes the compositor is searched for like any other.
- **What you closed stays closed.** A withheld item that needs it is listed as needing one that isn't in the session.
- **A new item with a withheld one's id replaces it,** without its blame, as when you make that workspace again. You're told, and the old one is kept in a copy.
- In the list, `item 3` is the third in session.json. `carried item 3` came from a save, and is the third in the carried session.

While there's a carried session, `status` ends by comparing its items with session.json's:

    carried over: 2 added, 1 altered, 1 removed

**To undo it all, run `unloop revert FOLDER`.** If the next run finds a carried session, it keeps that as a copy, says where, and starts over from session.json. Otherwise nothing changes. You can ask from inside the desktop, and that covers its save too. A run that exits with 3 while changes are carried suggests this.

To mend a withheld item, edit session.json. If it came from a save and isn't there, revert and log in, and then put an edited version of that copy in place of session.json and accept it. The carried session itself, FOLDER/unloop/carried, isn't for editing.

## Giving up an item
    unloop forget FOLDER ID

This prints nothing. The next run takes out every item with exactly that id before its first trial, whether it's healthy, withheld or damaged. It keeps them in a copy, and says where. If no item has the id in the session that `status` goes by, `forget` exits with 2 and changes nothing. So an item that's new in a desktop with nothing withheld can only be named once that desktop's save has become session.json, and a damaged item only if its id can still be read.

- **It's a carried change, like closing the item,** even if nothing was carried before. Other blame stays, and trial numbers go on. `status` shows it after the next run.
- **What needs the item is kept, but withheld,** as needing one that isn't in the session. Forget that too, or make a new item with the id.
- You can forget several items before a run, and ask from inside the desktop, which covers its save too. Asking twice is the same as once, and an id that's gone by then is passed over.
- It happens once. An item that you make with that id after that run is an ordinary one.
- `revert` cancels the forgets asked before it, and `retry` doesn't.

## When session.json changes
If a change to session.json stands, blame is forgotten, but your changes still carry. Whatever the edit added, altered or removed is as the edit left it, with added items last, and the rest stays as carried. Other members are matched by name, and items by id, or by their bytes if they have no id of their own. Spacing outside strings is no alteration.

If session.json changes while items are withheld, unloop assumes that the compositor wrote it. It puts the full session back afterward, and keeps the other version in FOLDER/unloop. So after you change it yourself, run `unloop accept FOLDER`, which makes your version the full session.

The first time that session.json changes during or just after a failed trial that had every item, the next run goes by the new version, and the old one is kept in FOLDER/unloop. From then until you've had a desktop, a further such change is handled as one is while items are withheld: the full session is put back, the other version is kept, you're told, and the search carries on. So **after you mend the file by hand, run `unloop accept FOLDER`.** unloop never undoes an accepted edit. A first change that leaves no session at all, such as an empty file, is put back like a further one.

**A read-only session.json is never replaced, even to put it back.** So a compositor that leaves a new read-only one at each crash has the search start over each time, and can keep you from a desktop. And if carrying would have ended, it goes on, and the desktop's save is kept as a copy.

## How sure it is
Each proof is about one run of unloop. That a run finds on disk what the last one left there is only tested, and so is working out a file's path or its SHA-256.

| Rule | Proved | Where the proof stops, and tests take over |
|-|-|-|
| No item without what it needs | The file that the command is pointed to has just the trial's items, as they were saved. Each comes after items with all the ids in its `needs`. | Cutting session.json into its items and other members, and that no two items have one id. |
| A note before each trial | Before each start, a note of its own has been added, which lists the ids of just the items in that file. | That a write survives a power cut, and that only one run uses a folder. |
| Blame has evidence | A blamed item's trial has failed twice, and the same trial without it has started twice. No other blamed item was in that trial. Short of a signal, a file error or a command that can't be run, unloop gives up only after two failures in a row with no items, or at least 100 failures in all. | That the search ends, finds the bad items and gets past one fluke. Handing blame and its evidence on to a carried session. It can be wrong about crashes that come and go, as above. |
| The evidence is what happened | The search and the notes are told how each start was judged, for the items that it had. A resumed search has just the trials that were noted as started or failed, in order, and none has another's outcome. A trial with no outcome counts as failed, and one that SIGTERM or SIGHUP cut short may. | Judging whether a process started, that SIGTERM or SIGHUP counts only the second time in a row, that no note is passed over, and when to resume. Notes have no checksum, so damage that leaves valid notes is believed. |
| The full session is safe | Before each trial, session.json has been saved in a second file. unloop replaces it only with what's in the file of a trial that had every item (of the carried session, if there is one) and started, or with contents whose SHA-256 is the full session's, which is that of your accepted edit if there is one. After a restart, it goes by the notes for that. Before it puts a session back, it saves a copy of what it last read in session.json. | Putting back a session that the compositor overwrote, telling a first change from a further one, which edit was accepted, keeping a good save, and that unloop's other files stay in FOLDER/unloop. |
| Carrying loses no withheld item | Only the save of a trial that started as your desktop is carried. The carried session begins with that save's items, as they are. After a save, every item from before is still in it, unaltered, unless it was the first with its id, and the desktop was given that id or the save has it. A revert only removes the carried session when you've asked, and after keeping a copy. | Reading an item's id, the order of withheld items and the count of identical ones, that closed items stay closed, the copy of a replaced item, merging an edit, the counts in `status`, and that a power cut leaves the old carried session or the new. |
| Forgetting takes only what you named | `forget` only exits with 0 after asking for the id that you gave. The session that a run writes for a forget lacks just the items whose ids it read from the requests, and a copy of those has been saved first. It doesn't drop the requests until that's written, unless no item had those ids. | Reading an item's id, writing and reading the list of requests, that a run acts on them before its first trial and just once, refusing an unknown id, that other blame stays, canceling by a revert, commands that run at the same time, and that a forget outlasts a power cut. |
| You get the rest, and a list | The desktop that you're left with has every usable item but the blamed ones and those that need them. A list has been saved by then, made from entries for just the items that it lacks. | Which items are unusable, that damage in one costs no others, and turning the entries into lines with reasons. |

The tests cut the power and fail a write at each step on a fake disk, and check the list against what a fake compositor saw, through random crashes, power cuts and signals. They check that the search ends in every rhythm of failures up to six starts long, and when starts rewrite session.json and crashes end unloop. They check runs of saves, edits, retries, reverts and forgets against a plain model of carrying. They put a stray byte at each place in a session. The scripts in test/ use real crashes, kills and hangs, and a session of 50,000 items. It hasn't been tried with a real compositor.
