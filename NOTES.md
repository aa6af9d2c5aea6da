# Notes

## Open questions
- **Is a bad save by a desktop with items withheld covered too?** The ticket speaks of a desktop with
  nothing withheld, but rule 14 speaks of any save. Here it's covered, as is one that goes straight
  into session.json.
- **Should `status` and `forget` foresee a revert?** Rule 15 could be read so, but the earlier tickets
  have them go by the carried session until the next run. Here rule 15 is about session.json alone.

## What must always hold
1. My full saved session is never overwritten by a trial that had items withheld.
2. No item is restored without the very items that it depends on.
3. An item is blamed only after a trial with it failed, and the same trial without it started.
4. Every trial is on disk before it begins, so the search goes on even if the restorer dies too.
5. I get all the rest of my session back, with a list of what was withheld and why.
6. Damage inside one item, whose quotes and brackets still close, costs me only that item and those
   that need it, and the compositor is never given it.
7. One item that always crashes the compositor can't keep me from a desktop for ever, even if every
   start rewrites session.json and every crash kills unloop, so long as unloop can replace the file.
8. When session.json is put back, the version that it replaces is kept.
9. Carrying never loses or alters a withheld item, unless I replace it, edit it, forget it or revert.
10. What a desktop with items withheld saves reaches session.json only through a later desktop that
    had nothing withheld.
11. Wherever the power is cut, the next login has the old carried session or the new one, never a mix.
12. Forgetting removes only items with an id that I named, and only after they're in a copy.
13. Wherever the power is cut, a forget that exited with 0 still takes effect, unless I cancel it.
14. A save that crashes my desktop as it starts never costs me the last session that worked.
15. `status` and `forget` never go by a change to session.json that the next run will undo.

## Other rules
- The command is given a copy of the session's JSON that has only the trial's items, which it reads
  and saves over. It has started when it has stayed up for the settling time, or has exited with 0.
- A session that's new, or that started last time, has to fail twice before anything is withheld.
- In mid-search, the items that last started have to fail twice in a row to be suspected again.
- Any other failure narrows the search without being repeated, unless the search has met starts and
  failures by turns (see below). Repeating each would cost everyone about three more crashes.
- Before an item is blamed, the trial with it has failed twice, and the one without it has started
  twice, and once more for each trial that failed with none but its items. Of items that only crash
  together, the last in dependency order is blamed.
- If in mid-search the same items start and fail by turns, three times each, all blame is withdrawn.
  Until there's a desktop, a failure then only narrows the search if it's repeated straight away,
  and two starts without an item are enough.
- Otherwise blame lasts until session.json changes, a retry is asked for, the item is replaced or
  forgotten, carrying is reverted, or another item of the trial that it failed in is blamed. It
  outlasts the closing or forgetting of what the item needs. A change of command doesn't reset it,
  since a command's arguments may differ at each boot.
- If the compositor fails twice in a row with no items, each screen that isn't withheld is tried
  alone, in order, until it has failed twice. If none starts, unloop says so and gives up. It also
  does when items that had started have gone on to fail twice in a row 100 times, with no desktop in
  between. The run after that starts over.
- A trial that unloop died in counts as failed. One that Ctrl-C cut short never counts. One that
  SIGTERM or SIGHUP cut short counts as failed the second time in a row, since a bad item can bring
  the login session down. A command that's suspended when its time is up has failed.
- If a trial can't be noted, as on a full disk, it isn't run.
- An item is withheld without a trial if it's malformed, repeats an earlier id, needs one that's
  missing, or is on a cycle of dependencies. What needs a repeated id gets the first item with it.
- A malformed item keeps its id, even if it isn't valid JSON, so long as it has just one `id` member
  of its own and that's a valid string. What needs it is withheld, and a later one is a repeat.
- In finding where an item ends, either kind of bracket closes the other. A bare word in the list,
  such as NaN, is an item too. A missing or extra comma between items is damage outside them.
- A session that has more than one `items` list has the items of them all.
- A missing session.json is an empty session. One that can't be read, or is a link that leads out
  of the folder, is refused and left alone. So is a link that only gets back in by way of another
  link outside, unless that's how the command line spells the folder's absolute path.
- The session that's put back in a damaged session.json is the last that `run` or `accept` saw there,
  which may be the empty one of a missing file. What only `status` or `forget` has read doesn't
  count. Damage in a whole desktop waits for the next run, unless that desktop has saved. Then it's
  put right first, and the save takes over as usual.
- A save that isn't a session, or isn't a plain file that can be read, is dropped. If session.json
  is read-only, or was edited while a whole desktop ran, the desktop's save is kept as a copy
  instead, and any carrying goes on without it. A session.json that's been overwritten and can't be
  put back is used as it is.
- For the rule on a first change to session.json and further ones, a trial that SIGTERM or SIGHUP
  cut short has failed, even the first time. A change in one that Ctrl-C cut short, or whose command
  couldn't be run, stands and isn't counted. An edit that's accepted in or just after a failed trial
  is counted, so if it's overwritten, it's put back. A retry doesn't start the count again.
- A first change that leaves no session is put back, and is counted. Removing session.json leaves an
  empty session, so that stands.
- A run that outlives a first change carries on with the session that it read. It puts that back at
  a further change, or after its first trial with items withheld.
- A desktop that leaves the session as it was leaves no copy of it, even if it crashes. Nor does one
  whose carried save I revert from inside it. An edit that's made while a desktop runs, and stands,
  counts as its save. An edit after a bad save doesn't stop the copy from being named.
- A desktop that unloop has told to end has crashed if a signal such as SIGSEGV kills it. It hasn't
  if it exits, with any code, or is so slow that it's ended by force.
- Copies are named unloop/copy-DIGEST.json, and are never removed. One is made of session.json before
  anything is withheld, and of each edit that's accepted. unloop/spare.json has session.json as it
  was before the latest whole trial. The copy for a save that replaces items has just the old items,
  and the one for a forget has just those that were taken out.
- Only the first item with an id has it as its own, so a save never replaces a withheld repeat, and
  a repeat is matched by its bytes. Items with the same bytes are matched one for one. An item
  that's been withheld ever since it was in session.json is always matched with its original.
- A withheld repeat comes back when I close the first item with its id.
- In an edit of session.json, a new order is no alteration, but joining two words, as in `tr ue`, is.
  An item that the edit alters comes back even if I'd closed or forgotten it, and goes among the
  added ones. An item that it adds goes last, in place of any carried item that matches it. If an
  edit overrides an item from a save, the carried session from before it is kept as a copy, and I'm
  told.
- Whenever the search starts over, trial numbers start from 1. Changes still carry, except at a revert.
- A revert from inside a desktop that has all of the carried session wins over its save becoming
  session.json. The save is kept in the copy.
- `status` counts a save by a desktop with items withheld as soon as it's made. A revert, a retry or
  a forget doesn't show in it until the next run.
- In telling whether a change to session.json will be undone, `status` and `forget` take a trial
  that's under way to fail.
- A run forgets items last, after any save, revert, edit of session.json or retry. So if it would
  have started over anyway, it still does. If every id is gone by then, no carrying begins.
- A forget that's asked while a run is searching waits for the next run. Taking an item out in
  mid-search makes a new session, so the narrowing begins again, with the blame so far.
- A revert and its canceling of the earlier forgets happen together or not at all, even if nothing is
  carried. A forget that's asked after a revert applies to session.json.
- A carried session that's too damaged to read is kept as a copy, and the run goes by session.json.
- The command gets no standard input, and 10 s to exit after SIGTERM. When it ends, whatever it
  started is ended too, with 2 s to exit. If unloop is killed, they all get just 2 s.
- The command doesn't own the terminal. It's a background job, so that Ctrl-C reaches unloop. One
  that reads the terminal or changes its modes is suspended, and fails every trial.
- After a signal, unloop ends by that signal once the command has gone.
- Only one run can use a folder. A second waits 5 s, and then gives up. A process that outlives its
  desktop, because unloop's helper stet-exec was killed, keeps the folder in use until it ends.
