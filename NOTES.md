# Notes

## Open questions
- **How does a compositor take its items?** The spec doesn't say. Here the session is one JSON file,
  and the command is given a copy that has only the trial's items, which it reads and saves over.
- **When has a start succeeded?** The spec doesn't say. Here it's when the command has stayed up for
  a set time, or has exited with 0.
- **Should changes that are made while items are withheld carry over to the next start?** Merging
  them would write over the full session, so they don't. They're kept in a file of their own.

## What must always hold
1. My full saved session is never overwritten by a trial that had items withheld.
2. No item is restored without the items that it depends on.
3. An item is blamed only after a trial with it failed, and the same trial without it started.
4. Every trial is on disk before it begins, so the search goes on even if the restorer dies too.
5. I get all the rest of my session back, with a list of what was withheld and why.
