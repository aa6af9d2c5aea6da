# unloop
Gets a Linux desktop out of a crash loop. It feeds the saved screens, workspaces, windows and plugins to your compositor, and if that keeps crashing as it starts, it narrows the crash down to the item at fault. You get the rest of the session, and a list of what was withheld. Each trial is noted on disk first, so if a crash takes unloop or the whole machine with it, the next run carries on.

    stet build -o tmp/unloop
    cp -r demo tmp/desktop
    tmp/unloop run --settle 1s tmp/desktop demo/compositor

After eight trials, the demo prints:

    withheld workspace "talk": trial 7 failed with it, and trial 6 started without it
    withheld window "slides": it needs "talk", which is withheld

| Command | What it does |
|-|-|
| `unloop run [options] FOLDER COMMAND...` | Restores FOLDER/session.json, and lasts as long as the desktop. Have your login run this in place of the compositor. |
| `unloop status FOLDER` | Lists the trials so far, and what's withheld. |
| `unloop retry FOLDER` | Has the next run try everything again, as after a fix to the compositor. |
| `unloop accept FOLDER` | Says that session.json, as it is now, is your own edit (see Saving). |

`run` exits with 0 if the desktop ended normally, 1 if it crashed after it had started, 2 for a problem with the arguments, the files or running the command, and 3 if the compositor fails even with no items.

## What the compositor has to do
A session is JSON, like [demo/session.json](demo/session.json). Each of its `items` has an `id`, a `kind` (screen, workspace, window or plugin) and perhaps the ids that it `needs`. Everything else is passed on untouched.

- **Load the file that `$UNLOOP_SESSION` names, and save over that file.** Each item in it comes after those that it needs. It may have no items.
- **Stay in the foreground.** It has started once it has stayed up for `--settle` (10s by default), or exited with 0. A later crash isn't a failed start, so allow enough time.
- **To have hangs found too,** pass `--ready-within 30s`, and write a byte to descriptor `$UNLOOP_READY_FD` when the items are loaded. The settling time begins then.

One bad item among n takes about log₂ n + 5 trials. A trial that starts while the search is still going is ended with SIGTERM. FOLDER/unloop/withheld.txt has the list, for the desktop to show.

## Crashes that come and go
One fluke, such as a power cut, can cost some trials but doesn't change who's blamed. But an item that crashes only some of the time can start twice by luck, and then **an innocent item may be blamed.** That one is tried again when the bad item is found, or after `unloop retry`. In a simulation of 300 users, each with one such item among 60, this many had an innocent item withheld:

| The item crashes, of 10 starts | 10 | 9 | 7 | 5 | 3 |
|-|-:|-:|-:|-:|-:|
| At the first login | 0 | 1 | 18 | 26 | 9 |
| At the 20th | 0 | 0 | 0 | 58 | 140 |

So don't trust the list for an item that crashes half the time or less. If the crash is only slow to come, a longer `--settle` makes it a sure one.

## Saving
What a desktop saves becomes session.json only if nothing was withheld. Otherwise it's kept as FOLDER/unloop/reduced.json, and the next login starts from the full session again, less the same items. To give those items up for good, copy reduced.json over session.json, or edit them out.

If session.json changes while items are withheld, unloop assumes that the compositor wrote it. It puts the full session back afterward, and keeps the other version in FOLDER/unloop. So after you change it yourself, run `unloop accept FOLDER`.

## How sure it is
**Proved:**
- The search never chooses an item without those that it needs.
- The search blames an item only when one trial started and the next, which added just that item, failed.
- What the search leaves out of the final desktop is exactly the blamed items and those that need them.
- unloop replaces session.json only after a trial that's noted as having every item and having started, or else with contents whose SHA-256 is that of the full session. A trial is planned as having every item only if it has as many as were read.
- The command is only run when the latest note that this run added is of a trial about to begin.

**Only tested:** reading the session and its dependencies, and that a trial's file and note have the items that the search chose; reading the notes back, and acting on the right one; that unloop's other files stay in FOLDER/unloop; judging whether a process started; that the search ends, finds the bad items and isn't misled by one fluke; putting back a session that the compositor overwrote; and the wording of the list. The tests cut the power and fail a write at each step on a fake disk, and the scripts in test/ use real crashes, kills and hangs, and a session of 50,000 items. It hasn't been tried with a real compositor.
