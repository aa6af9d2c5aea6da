# Notes

## What must always hold
1. My full saved session is never overwritten by a trial that had items withheld. What such a desktop
   saves reaches session.json only through a later desktop that had nothing withheld.
2. No item is restored without the very items that it depends on.
3. An item is blamed only after a trial with it failed, and the same trial without it started.
4. Every trial is on disk before it begins, so the search goes on even if the restorer dies too.
5. I get all the rest of my session back, with a list of what was withheld and why.
6. Damage inside one item, whose quotes and brackets still close, costs me only that item and those
   that need it, and the compositor is never given it.
7. One item that always crashes the compositor can't keep me from a desktop for ever, even if every
   start rewrites session.json and every crash kills unloop, so long as unloop can replace the file.
8. When session.json is put back, the version that it replaces is kept.
9. Carrying never loses or alters a withheld item, unless I replace it, edit it, forget it or revert.
10. Forgetting removes only items with an id that I named, and only after they're in a copy.
11. Wherever the power is cut, the next login has the old carried session or the new one, never a
    mix, and a forget that exited with 0 still takes effect, unless I cancel it.
12. A save that crashes my desktop as it starts never costs me the last session that worked, even if
    it was made with items withheld, or straight into session.json.
13. `status` and `forget` never go by a change to session.json that the next run will undo.

## Other rules

### The search
- A session that's new, or that started last time, has to fail twice before anything is withheld. In
  mid-search, the items that last started have to fail twice in a row to be suspected again. Any
  other failure narrows the search at once, since repeating each would cost about three more crashes.
- Before an item is blamed, the trial without it has to start once more for each trial that failed
  with none but its items. Of items that only crash together, the last in dependency order is blamed.
- If in mid-search the same items start and fail by turns, three times each, all blame is withdrawn.
  Until there's a desktop, a failure then only narrows the search if it's repeated straight away,
  and two starts without an item are enough.
- An item's blame is withdrawn when another item of the trial that it failed in is blamed. It
  outlasts the closing or forgetting of what the item needs. A change of command doesn't reset it,
  since a command's arguments may differ at each boot.
- Screens are tried alone in order, each until it has failed twice. A withheld one is passed over.
- A compositor is too erratic when items that had started have gone on to fail twice in a row 100
  times, with no desktop in between.
- Whenever the search starts over, as in the run after one that gave up, trial numbers start from 1.
  Changes still carry, except at a revert.

### Trials and processes
- A trial that Ctrl-C cut short never counts. One that SIGTERM or SIGHUP cut short counts as failed
  the second time in a row, since a bad item can bring the login session down.
- The command gets no standard input, and is a background job, so that Ctrl-C reaches unloop. If it
  reads the terminal or changes its modes, it's suspended. A command that's suspended when its time
  is up has failed.
- The command has 10 s to exit after SIGTERM. When it ends, whatever it started is ended too, with
  2 s to exit. If unloop is killed, they all get just 2 s.
- A desktop that unloop has told to end has crashed if a signal such as SIGSEGV kills it. It hasn't
  if it exits, with any code, or is so slow that it's ended by force.
- After a signal, unloop ends by that signal once the command has gone.
- A second run in a folder waits 5 s for the first, and then gives up. A process that outlives its
  desktop, because unloop's helper stet-exec was killed, keeps the folder in use until it ends.

### Reading a session
- Only the first item with an id has it as its own. A later one is withheld as a repeat until I close
  the first, and a save never replaces it. What needs the id gets the first.
- A malformed item keeps its id, even if it isn't valid JSON, so long as it has just one `id` member
  of its own and that's a valid string.
- In finding where an item ends, a backslash in quotes escapes the next byte, and either kind of
  bracket closes the other. A bare word in the list, such as NaN, is an item too. A missing or extra
  comma between items is damage outside them.
- A session that has more than one `items` list has the items of them all.
- A missing session.json is an empty session. One that can't be read, or is a link that leads out
  of the folder, is refused and left alone. So is a link that only gets back in by way of another
  link outside, unless that's how the command line spells the folder's absolute path.

### Putting session.json back
- The session that's put back in a damaged session.json is the last that `run` or `accept` saw there,
  which may be the empty one of a missing file. What only `status` or `forget` has read doesn't
  count. Damage in a whole desktop waits for the next run, unless that desktop has saved. Then it's
  put right first, and the save takes over as usual.
- For the rule on a first change and further ones, a trial that SIGTERM or SIGHUP cut short has
  failed, even the first time. A change in one that Ctrl-C cut short, or whose command couldn't be
  run, stands and isn't counted. A first change that's put back for leaving no session is counted.
  So is an edit that's accepted in or just after a failed trial, so if that's overwritten, it's put
  back. A retry doesn't start the count again.
- A run that outlives a first change carries on with the session that it read. It puts that back at
  a further change, or after its first trial with items withheld.
- A session.json that's been overwritten with another session, and can't be put back, is used as it is.
- In telling whether a change will be undone, `status` and `forget` take a trial that's under way to
  fail.

### Saves and copies
- A save that isn't a session, or isn't a plain file that can be read, is dropped.
- A desktop that leaves the session as it was leaves no copy of it, even if it crashes. Nor does one
  whose carried save I revert from inside it. An edit that's made while a desktop runs, and stands,
  counts as its save. An edit after a bad save doesn't stop the copy from being named.
- A copy is made of session.json before anything is withheld, and of each edit that's accepted.
  unloop/spare.json has session.json as it was before the latest whole trial. The copy for a save
  that replaces items, or for a forget, has just the items that went.

### Carrying, reverting and forgetting
- Items that are matched by their bytes, such as repeats, are matched one for one. An item that's
  been withheld ever since it was in session.json is always matched with its original.
- In an edit of session.json, a new order is no alteration, but joining two words, as in `tr ue`, is.
  An item that the edit alters comes back even if I'd closed or forgotten it, and goes among the
  added ones. An item that it adds takes the place of any carried item that matches it. If an edit
  overrides an item from a save, the carried session from before it is kept as a copy, and I'm told.
- `status` and `forget` go by a save of a desktop with items withheld as soon as it's made. They
  don't foresee a revert, a retry or a forget, which only show after the next run.
- A revert from inside a desktop that has all of the carried session wins over its save becoming
  session.json. The save is kept in the copy.
- A revert and its canceling of the earlier forgets happen together or not at all, even if nothing is
  carried.
- A run forgets items last, after any save, revert, edit of session.json or retry. So a forget that
  follows a revert applies to session.json, and a run that would have started over still does. If
  every id is gone by then, no carrying begins.
- A forget that's asked while a run is searching waits for the next run. Taking an item out in
  mid-search makes a new session, so the narrowing begins again, with the blame so far.
