# Notes

## What must always hold
1. Nothing under a hold is removed, even if the hold arrived after approval.
2. No folder is removed before its retention period is over, counted from the end date as last
   amended.
3. A parent agreement stays as long as any contract under it must stay.
4. A folder with a missing or contradictory end date is kept.
5. Only what was approved is removed: nothing added or changed since, and nothing outside the folder.
6. The record says exactly what was destroyed, even after a crash or a power cut.
7. Every folder that looks overdue and was kept has its reason given.
8. A date before 1971 never releases a hold, and never makes a folder due.
9. Every held contract whose folder can't be found is named in the review, the proposal and the record.
10. A saved record reads exactly as it did, whichever version of the program saved it.
11. Nothing is removed that a hold covers by counterparty or category, even if the hold, or the
    contract's counterparty, was saved after approval.
12. `holds` lists exactly the contracts that each hold covers.
13. `holds` says that a folder was destroyed exactly when the records do.
14. `review --on DATE` lists as due exactly the folders that `review` would on that day, given the same
    register and archive.
15. A batch proposed with `--on DATE` has exactly the folders that `propose` would take on that day,
    given the same register and archive.
16. Nothing under a hold is removed because of how a counterparty's name is spaced, or because the
    register is reached by a link.
17. Nothing is removed for a batch before its `As of:` day.
18. `propose` never adds to or changes an earlier batch.

## Other rules
Dates
- A folder is kept through the last day of its period, and is due the day after. If that month is
  too short, the period ends on its last day. Today is the machine's local date when a command starts.
- A hold counts from the moment it's listed, through the day of its release.
- An end date is contradictory if two rows for the contract differ, if it's before the start, if two
  changes signed on one day differ, if a renewal moves it back, or if a change is signed in the
  future or after the end date that it gives.
- A blank original end date keeps the folder even if an amendment gives one.
- Only a contract's first row with a missing date is named. If that row has both a blank and a date
  before 1971, the reason speaks of the latter.
- A category that has no period keeps the folder. A period that runs past 9999 never ends.
- A folder looks overdue if its period has run from any end date that it has had, if it has no
  disposal date, or if it isn't in the register.

A later day
- With `--on`, that day also decides whether a change is signed in the future, and which contracts
  count as held in `On hold, but not found`.
- An early run is refused even if the batch has begun, and then doesn't record an interrupted removal,
  though `cancel` does. The refusal comes before that for another register or archive, and names the day
  even if the batch isn't approved either.
- A batch has an `As of:` line even if `--on` gave today's date.

Holds
- A hold on a parent agreement covers the contracts under it, whatever their counterparty or category.
- A row with a counterparty or a category is a hold on each contract that it matches, by the register
  as it is then.
- A contract has no counterparty only if it's blank in all of its rows.
- Ignoring case follows Unicode, so `STRASSE` matches `Straße`. It doesn't matter whether an accented
  letter was typed as one character or two, but `e` doesn't match `é`, nor `i` the Turkish `İ`.
- A reason names the holds on the nearest held contract, in the order of holds.csv, and leaves out one
  whose words it has already. Each that matches for want of a counterparty says so.
- A hold doesn't cover what a link in its folder leads to, so that link may be left leading nowhere.
- If a hold arrives while its folder is being removed, the removal stops before the next file, and
  the record says which files had gone. A file that had already passed its check still goes.

The report of holds
- A hold's place is that of its first row that's in force.
- A batch's note goes by the contract's name alone, even if the batch had it in another folder or
  archive.
- If a batch took several tries at a folder, its one note says how that ended. If the last try has no
  outcome yet, that's `perhaps destroyed`, even if an earlier one removed some files.
- A damaged batch refuses it even if no hold is in force. So does one that has lost its proposal.json
  but has its other files.
- Like `review`, it's refused if the archive's folder is missing.

Parents
- A contract needn't wait for its parent, unless the parent is on hold.
- A parent also waits until every folder under it has really gone.
- A contract that must stay keeps its parent even if its own folder is missing.

The register
- All four files and their headers have to be there. Names are compared exactly, apart from spaces
  around them, but case and spacing don't count in a counterparty, and two folders that differ only in
  case count as one.
- A doubtful end date keeps only that contract and its parents. But while a hold, an amendment or a
  parent names an unknown contract, nothing is proposed or removed, since it may be a typo for any.
  The same goes for a hold's unknown counterparty or category, even if the hold was released.
- A contract's rows may give different counterparties, and that's no mistake.
- A quoted cell may have several lines. But it's refused if two of a row's lines look like rows, with
  enough commas and a blank or a date between them, since stray quotes could hide a hold that way.
  So is a header with one such line after its first, unless that line names a required column that the
  first doesn't. In a file with no rows, it's enough for the line to have as many commas as the first.
- It's refused for a circle of parents, for two contracts with one folder, for a folder inside that
  of a contract that it isn't under, and for a folder that's reached by a symbolic link. Links are
  looked for each time that it's read, and a disk error in doing so stops the command. So a run
  doesn't see a link that's made in its middle, unless the register changes too.
- A run reads it only once it has been unchanged for 2 s and no program has it open for writing. If
  Linux can't tell that of any one file, all four have to be unchanged for 20 s. The run watches them for
  that long itself, however old they look, and gives up after a minute.
- One of its files may be a symbolic link, but only to a file inside the register's folder.

The archive
- A folder is kept whole if it has a mount, a pipe, a socket or a device in it, or a file that can't
  be read or is open for writing, or if this user may not change its folders or list the one above.
  Linux tells only root and a file's owner whether it's open for writing, and only on a local disk.
  A file that's opened for writing after the run has hashed it is still removed, unless it has changed.
- A contract's folder that's behind one that this user can't look into counts as being there, apart
  from the warning if it's held. It doesn't stop other disposals, though it could be a link.
- A held contract's folder also counts as not found if a file has its name, or if a disk error hides
  it. One that's seen counts as found, even if it's empty or can't be opened.
- A symbolic link is removed, and never followed.
- A file with other hard links loses only this name, and the record says that it had others.
- Files are unlinked. They aren't overwritten, and backups and snapshots aren't touched.
- If a removal stops partway, the rest stays in place, and the record says IN PART. That includes a
  file that can't be unlinked, such as an immutable one or another user's in a sticky folder, which
  is only found out at its turn.
- A read-only folder is made writable for a removal, and gets its mode back if it stays. But it's left
  writable if it's setgid and its owner isn't in its group, or if it's moved during its removal.

Batches
- Approving or canceling takes the right to write the batch's own folder, which gets the umask of
  whoever proposed it. So with a umask of 022, a second person can't approve or cancel.
- A new batch's number follows that of the last folder that has any of a batch's files. One with none,
  as a crash can leave, is used again.
- A batch that has lost its proposal.json doesn't stop later runs, and they leave it as it is, even if
  it has an interrupted removal.
- A batch is only run with the register and the archive that it was proposed for.
- An approval lasts until the batch is closed, by a run that reaches its end or by `cancel`. A folder
  that stayed then needs a new batch.
- A canceled batch's record lists the other kept folders as its proposal did, so by its `As of:` day
  if it has one.
- A run looks for held folders as it closes the batch, by the register as it last read it. Until
  then, `show` prints the proposal's list. A batch that was proposed before there were such lists has
  none, except in the record of a run.
- An approved file that's missing doesn't keep its folder, and isn't recorded as destroyed.
- After a crash, the next `run` or `cancel` records the interrupted folder's missing files as
  destroyed, and marks them as found gone, since it can't know who removed them. That includes files
  that were moved away to preserve them, so run or cancel before you move any.
- That's refused if the archive isn't the same folder on disk as before and lacks the interrupted
  folder, since it may not be mounted. If it has moved, making that folder again, empty, says so.
- If the disk fails so that there's no telling whether a file was removed, the run stops, and that
  folder is recorded in the same way as after a crash.
- A saved record.txt is never replaced. If it no longer matches the JSON beside it, `show` and `run`
  refuse that batch, and if it's missing, `run` saves it again.
- Commands that change anything don't wait for each other: the second one fails as busy.
