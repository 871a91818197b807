# Notes

## What must always hold
README.md's limits say where the program is known to fall short of these.

1. Nothing under a hold is removed, whether the hold names a contract or matches it by counterparty or
   category. That's so even if the hold or the contract's counterparty was saved after approval, however
   the counterparty's name is spaced, and even if the register is reached by a link.
2. No folder is removed before its retention period is over, counted from the end date as last
   amended. One with a missing or contradictory end date is kept.
3. A parent agreement stays as long as any contract under it must stay.
4. A date before 1971 never releases a hold, and never makes a folder due.
5. Only what was approved is removed: nothing added or changed since, nothing outside the folder, and
   nothing before the batch's `As of:` day.
6. The record says exactly what was destroyed, even after a crash or a power cut.
7. A saved record reads exactly as it did, whichever version of the program saved it, and `propose`
   never adds to or changes an earlier batch.
8. Every folder that looks overdue and was kept has its reason given.
9. Every held contract whose folder can't be found is named in the review, the proposal and the record.
10. `holds` lists exactly the contracts that each hold covers, and says that a folder was destroyed
    exactly when the records do.
11. With `--on DATE`, `review` lists as due and `propose` takes exactly the folders that they would on
    that day, given the same register and archive.

## Other rules
### Dates
- A folder is kept through the last day of its period, and is due the day after. If that month is
  too short, the period ends on its last day. A period that runs past 9999 never ends.
- A hold counts from the moment it's listed, through the day of its release.
- An end date is contradictory if two rows for the contract differ, if it's before the start, if two
  changes signed on one day differ, if a renewal moves it back, or if a change is signed after the day
  that's judged by or after the end date that it gives.
- A blank original end date keeps the folder even if an amendment gives one.
- Only a contract's first row with a missing date is named. If that row has both a blank and a date
  before 1971, the reason speaks of the latter.
- A folder looks overdue if its period has run from any end date that it has had, if it has no
  disposal date, or if it isn't in the register.

### A later day
- A batch has an `As of:` line even if `--on` gave today's date.
- An early run is refused even if the batch has begun, and then doesn't record an interrupted removal,
  though `cancel` does. The refusal comes before that for another register or archive, and names the day
  even if the batch isn't approved either.

### Holds
- Ignoring case follows Unicode, so `STRASSE` matches `Straße`. It doesn't matter whether an accented
  letter was typed as one character or two, but `i` doesn't match the Turkish `İ`.
- A reason names the holds on the nearest held contract, in the order of holds.csv, and leaves out one
  whose words it has already. Each that matches for want of a counterparty says so.
- In the report of `holds`, a hold's place is that of its first row that's in force.
- A batch's note there goes by the contract's name alone, even if the batch had it in another folder or
  archive. If the batch took several tries at a folder, its one note says how that ended.
- `holds` is refused if the archive's folder is missing, as `review` is. A damaged batch refuses it even
  if no hold is in force.

### Parents
- A contract needn't wait for its parent, unless the parent is on hold.
- A contract that must stay keeps its parent even if its own folder is missing.

### The register
- All four files and their headers have to be there. One may be a symbolic link to a file inside the
  register's folder.
- Apart from counterparties, names are compared exactly, without the spaces around them. But two folders
  that differ only in case count as one.
- A doubtful end date keeps only that contract and its parents. But while a hold, an amendment or a
  parent names an unknown contract, nothing is proposed or removed, since it may be a typo for any.
- The register is also refused for a circle of parents, for two contracts with one folder, for a folder
  inside that of a contract that it isn't under, and for a folder with a symbolic link anywhere on its
  path. A disk error while looking for links stops the command.
- A quoted cell may have several lines. But it's refused if two of a row's lines look like rows, with
  enough commas and a blank or a date between them. So is a header with one such line after its first,
  unless that line names a required column that the first doesn't. In a file with no rows, it's enough
  for the line to have as many commas as the first.
- A run reads the register only once it has been unchanged for 2 s and no program has it open for writing.
  If Linux can't tell that of any one file, all four have to be unchanged for 20 s. The run watches them
  for that long itself, however old they look, and gives up after a minute.

### The archive
- A folder is kept whole if it has a mount, a pipe, a socket, a device or a file that can't be read in
  it, or if this user may not change its folders or list the one above.
- It's also kept whole if one of its files is open for writing as that file is hashed, but not if the file
  is only opened afterward. Linux tells only root and a file's owner of this, and only on a local disk.
- A contract's folder that's behind one that this user can't look into counts as being there, apart
  from the warning if it's held. It doesn't stop other disposals.
- A held contract's folder also counts as not found if a file has its name, or if a disk error hides
  it. One that's seen counts as found, even if it's empty or can't be opened.
- A symbolic link is removed, and never followed.
- A file with other hard links loses only this name, and the record says that it had others.
- Files are unlinked. They aren't overwritten, and backups and snapshots aren't touched.
- If a removal stops partway, as for a late hold or a file that can't be unlinked, the rest stays in
  place, and the record says IN PART.
- A read-only folder is made writable for a removal. If it stays, it gets its mode back, unless it's setgid
  and its owner isn't in its group, or it was moved meanwhile.

### Batches
- Approving or canceling takes the right to write the batch's own folder, and not just the records. That
  folder gets the umask of whoever proposed it, so with 022, a second person can't do either.
- An approval lasts until the batch is closed, by a run that reaches its end or by `cancel`. A folder
  that stayed then needs a new batch.
- A new batch's number follows that of the last folder that has any of a batch's files. One with none,
  as a crash can leave, is used again.
- A batch that has lost its proposal.json but has other files is damaged. Even so, it doesn't stop later
  runs, and they leave it as it is, even if it has an interrupted removal.
- A canceled batch's record lists the other kept folders as its proposal did, so by its `As of:` day
  if it has one.
- A run looks for held folders as it closes the batch, by the register as it last read it. A batch that
  was proposed before there was `On hold, but not found` has that list only in the record of a run.
- An approved file that's missing doesn't keep its folder, and isn't recorded as destroyed.
- After a crash, `run` and `cancel` are refused if the archive isn't the same folder on disk as before and
  lacks the interrupted folder, since it may not be mounted. If it has moved, making that folder again,
  empty, says so.
- If the disk fails so that there's no telling whether a file was removed, the run stops, and that
  folder is recorded in the same way as after a crash.
- A saved record.txt is never replaced. If it no longer matches the JSON beside it, `show` and `run`
  refuse that batch, and if it's missing, `run` saves it again.
- Commands that change anything don't wait for each other: the second one fails as busy.
