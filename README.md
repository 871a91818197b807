# dispose

`dispose` is for contract administrators, who have to keep each agreement for a set period after it
ends. From your register of contracts, renewals, parent agreements and holds, it works out which
folders in your archive are due, and proposes them as a batch. Once someone has approved the batch, it
checks everything again, deletes the folders and records exactly what was destroyed.

It keeps a folder that's under a hold, even if the hold came after the approval. It also keeps a parent
agreement for as long as any contract under it must stay, and any folder whose end date is missing or
contradictory. Deleting can't be undone, so read [Limits](#limits) before you use it on a real archive.

## From review to record
The program runs on Linux. To build it and put it on your PATH, run this in the project's folder:

```sh
stet release -o out/dispose
PATH="$PWD/out:$PATH"
```

Then go to an empty folder, and make a small archive and its register. They have a master agreement,
an order under it and a lease.

```sh
mkdir -p register archive/acme/msa archive/acme/order archive/lease
echo signed | tee archive/acme/msa/msa.txt archive/acme/order/order.txt > archive/lease/lease.txt
chmod -R a-w archive

cat > register/retention.csv <<END
category,keep
sales,7 years
property,18 months
END
cat > register/contracts.csv <<END
contract,folder,category,parent,starts,ends
MSA,acme/msa,sales,,2008-01-01,2012-12-31
ORDER,acme/order,sales,MSA,,2013-06-30
LEASE,lease,property,,,2015-03-31
END
cat > register/amendments.csv <<END
contract,kind,signed,ends
LEASE,renewal,2015-01-15,2020-03-31
END
echo hold,contract,released,reason > register/holds.csv
```

**1. Review the archive.** This gives each folder's disposal date, and says why any that look overdue
are kept. Here all three are due.

```sh
dispose review
```

**2. Propose a batch, and read it.** `propose` saves the folders that are due as batch 1, and `show`
lists every file in it, with its size and SHA-256.

```sh
dispose propose
dispose show 1
```

**3. Approve it.**

```sh
dispose approve 1 --by Ann
```

**4. Run it.** In this example, a hold on the order arrives first. So the run destroys the lease, and
keeps the order and its parent.

```sh
echo 'H1,ORDER,,Acme dispute' >> register/holds.csv
dispose run 1
```

**5. Keep the record.** The run prints it, and saves it as `records/batch-1/record.txt`, beside the same
facts as JSON. It lists each file that was destroyed, and then it explains what stayed:

```text
In the batch, but not destroyed (2):
  "MSA" in "acme/msa": "ORDER" is under it and must stay: it's under hold "H1" ("Acme dispute")
  "ORDER" in "acme/order": it's under hold "H1" ("Acme dispute")
```

The exit code is 0 if all went well, 1 if a run left part of its batch undestroyed, as this one did,
and 2 if the command was refused or failed.

`dispose cancel N` closes a batch without destroying any more of it. After Ctrl-C, a crash or a power
cut, run the batch again or cancel it, and do that before you move or restore any files. To use other
folders, give `--register`, `--archive` or `--records`.

**Look out for `On hold, but not found`** at the end of a review, a proposal or a record. It lists each
contract that's under a hold, its own or an agreement's above it, and whose folder is missing or is
behind one that this user can't look into. It's only a warning. If that contract's files are really
inside a folder that's due, they're destroyed with it, so find them before you approve. `show`, `approve`
and `cancel` print the list as it was proposed, and a run's record has it as that run found it.

## The register
The register is four CSV files in UTF-8, which the program never changes. Dates are YYYY-MM-DD, and
columns of your own are ignored.

| File | Columns |
|-|-|
| retention.csv | Each row has a `category`, and how long to `keep` it, such as `7 years`, `18 months` or `permanent`. |
| contracts.csv | Each row has a `contract`, its `folder` below the archive, its `category`, its `parent` and when it `starts` (both may be blank), and the original date on which it `ends`. A `counterparty` column is optional. |
| amendments.csv | Each row has a `contract`, a `kind` (`renewal` or `amendment`), when it was `signed`, and the new date on which the contract `ends`. The one that was signed last counts. |
| holds.csv | Each row has the name of a `hold`, its `contract`, when it was `released` (blank until it is), and a `reason`. The columns `counterparty` and `category` are optional. |

Exports often write an empty date as 1900-01-01 or the like. So a date before 1971-01-01 counts as
blank in `released`, `signed` and both `ends` columns: the hold is in force, or the contract is kept
with its parents. **A contract that really ended before 1971 is never due.** `starts` may be any date.

NOTES.md has the finer rules, such as which dates count as contradictory.

## Holds
A hold's row gives either a `contract`, or a `counterparty`, a `category` or both. In that case it's a
hold on each contract that matches all that it gives, including those that are listed later. A hold on
an agreement also covers every contract under it.

```csv
hold,contract,released,reason,counterparty,category
H1,,,Acme dispute,acme,
H2,,,Lease audit,,property
```

- A category matches exactly. A counterparty matches if the contract's contains it, ignoring case, so
  `acme` matches `Beta and ACME Ltd`. A contract's rows may give different ones, and any may match.
- In a hold's counterparty and a contract's alike, zero-width spaces (U+200B), byte order marks (U+FEFF)
  and soft hyphens (U+00AD) are dropped. Then any run of white space, such as a no-break space or a line
  break, counts as one space, and is ignored at either end. If nothing is left, the cell is blank.
- **Another spelling needs its own row.** `acme` doesn't match `A.C.M.E.` or a former name, `Acme Ltd`
  doesn't match `AcmeLtd`, and `Muller` doesn't match `Müller`.
- A contract with no counterparty in any of its rows takes that of the nearest agreement above it that
  has one. If none has, it matches every counterparty. Leave it blank if it isn't known, since `n/a`
  counts as a name.
- The register is refused if a row, even a released one, gives a contract as well as one of the others,
  none of the three, a category that isn't in retention.csv, or a counterparty that no contract's contains.

`dispose holds` lists the contracts that each hold in force covers, and whether their folders are found.
Rows with the same name are one hold. It changes nothing, and works during a run. To go on with the
example, this puts a hold on the lease, too late:

```sh
echo 'H2,LEASE,,Lease audit' >> register/holds.csv
dispose holds
```

```text
Holds in force: 2

Hold "H1" covers (1):
  "ORDER" in "acme/order": found

Hold "H2" covers (1):
  "LEASE" in "lease": not found, destroyed in batch 1
```

Each batch that removed anything under a contract's name adds a note, which is `destroyed`, `destroyed
in part`, or `perhaps destroyed` while a removal has no outcome yet. A damaged batch refuses the command.

## Planning for a later day
To have a list ready ahead of a meeting, give `review` or `propose` the meeting's date, which has to be
today or later.

```sh
dispose review --on 2091-01-07
dispose propose --on 2091-01-07
```

They take the register and the archive as they are now, and judge by that day which periods have ended,
which holds have been released and what looks overdue. You can show, approve or cancel such a batch on
any day. Wherever its heading is printed, including in its record, `As of:    2091-01-07` follows the line
`Proposed:`.

**The batch can't be run before that day.** An early `run` exits with 2, names the day and changes
nothing, so the approval stands. From that day on, a run goes by the day on which it starts. Once the
batch is closed, `run` prints its record on any day.

## Limits
The worst come first.

### Files that should stay can be destroyed
- **A hold protects only the folder that the register names.** It doesn't protect files that are really
  in another, whether by a misspelling, a move or a link inside the held folder. There's a warning only
  if the named folder can't be found.
- **A contract that isn't held gets no such warning.** If its files are really in a folder that's due,
  they're destroyed, and neither the proposal nor the record names that contract.
- **A hold on a counterparty misses a contract that spells the name another way,** even by a missing
  space or by an invisible character other than the three above. Nor does `YILMAZ` match `Yılmaz`.
  There's no warning so long as one contract has the hold's spelling.
- **A hold on a category misses a contract whose category is mistyped,** even by a no-break space. That
  contract has no period, and is kept. But the hold can miss those under it too, and they may be destroyed.
- **A register file that's been cut short can look whole,** as when an export dies. The holds or renewals
  that it lost then protect nothing.
- **A save that pauses for over 20 s can get past a run,** if Linux can't tell whether the file is open
  for writing. That's so on a network disk, or if the file is another user's and you aren't root. The
  holds or renewals that haven't been written yet protect nothing.
- Stray quotes that join two rows, or a header and a row, are refused if the lines look like rows. But
  stray quotes in a cell of several lines can still hide a row, and so a hold or a renewal.
- With `--on`, a missing folder isn't warned of if its hold is released before that day. If that hold is
  then extended, the first warning is in the record, as it is for any hold that comes after the proposal.
- A register is refused if a contract's folder is a symbolic link. But the link isn't seen if it's behind
  a folder that this user can't look into, and one that's made during a run isn't seen until the register
  next changes.
- A file that's opened for writing after the run has hashed it is still removed, and what's written to it
  afterward is lost.
- A hold that's saved in the instant between a check and the removal that follows comes too late for
  that one file. It saves the rest, and the record shows what went.
- Anyone who may write a batch's folder may approve it, under any name, even the person who proposed it.
- The machine's clock and time zone are trusted.

### A record or a report can mislead
- After a crash, the next `run` or `cancel` goes by what's in the interrupted folder then. Files that were
  moved out of it are recorded as destroyed and found gone, and those that were restored from a backup
  aren't recorded at all.
- All of that folder's files are recorded as destroyed if another disk that looks like the archive is
  mounted in its place. So are they if you make the empty folder that a refusal asks for, when the
  files are really in an archive that was renamed.
- `holds` can make a destroyed folder look lost, by saying just `not found`. It does so if the folder was
  destroyed under another name or as part of another contract's folder. It also does so if `--records` is
  mistyped, or if the records or a batch's whole folder are missing. So before you call a folder lost,
  look for its path in the records.
- `review`, `propose` and `holds` don't wait for a save, so they can miss a hold while it's being written.
- A batch's number is used again if the latest batch's folder has been filed elsewhere, so two disposal
  records can have one number.
- A file that's lost from the records is only sure to be noticed while the batch's record.txt is there.

### Work can be held up or left untidy
- An open batch that's damaged, even by a newline added to its approved proposal.json, can't be canceled.
  It stops every later run until the file is restored.
- After a crash, a batch can't be canceled while its archive has another path, even with a link at the
  old one, or while the interrupted folder is a link or can't be looked into. Undo that change first.
- With the usual umask of 022, a second person can't approve or cancel a batch. Propose with a umask of
  002 to give your group that right.
- A read-only folder is left writable if it's setgid and its owner isn't in its group, or if it's moved
  during its removal.
- A file that can't be unlinked, such as an immutable one, leaves its folder destroyed in part. In an
  archive that's append-only, or sticky and another user's, a folder is emptied and then stays.
- `propose` takes folders that this user can't remove, and only the run finds that out. If the archive
  itself is the cause, the reason calls it `""`.
- A register file that's a link out of the register's folder is refused with advice to edit package.stet.
  Move the file into that folder instead.

### Some registers are slow
On a test machine, with 100,000 contracts, proposing 10,000 folders of 20 files took 7 s, and destroying
them took 70 s. With 200 holds on counterparties, `review`, `propose` and `holds` took about 1 s. But
these two cases are much slower:
- A contract with no counterparty is listed under every such hold, and its reason names them all. With
  95,000 of those, all overdue, a report was up to 1.1 GB, and took about 10 s and up to 5 GB of memory.
- With an agreement that has 1,000 counterparties, 20,000 orders under it that give none, and 200 holds
  on other counterparties, `review` took 30 to 50 s.

## What's proved, and what's only tested
A rule that's proved holds for every input, as `stet prove` checks. One that's only tested holds for
the cases that `stet test --scripts` tries.

### Proved
These rules are about what the program decides and removes. It's only tested that its reports show
those decisions, including the disposal dates and the list of what's due.

These are proved of the register:
- Once the files are read and split into rows, every hold, end date, amendment, parent and period
  reaches its contract, with the dates that were written. A date before 1971 counts as blank, except
  in `starts`.
- A contract has just the category, the parent and the counterparties that its rows give. A hold has
  the name, contract, counterparty and category of its row. Ignoring a counterparty's case and spacing,
  and telling that it's blank, are only tested.

These are proved of what's due:
- A folder isn't due while there's a hold on its contract, or on an agreement above it. That includes
  a hold that matches by category or by counterparty, by the rules above.
- A parent isn't due while any contract under it, at any depth, isn't.
- A folder isn't due until its whole period has run from its end date as last amended. Renewals alone
  never make it due before its original end date would have.
- A folder isn't due if a date is missing, or if there's any of the contradictions in NOTES.md.
- A folder that none of these keeps is due.
- `run` and `holds` go by the machine's local date, whatever day a batch is for, and a run keeps to one
  date however often it reads the register.
- `review` and `propose` go by the day that `--on` gives, or else by the local date. Once they have that
  day, they list and choose folders without looking at the clock. `--on` takes exactly the dates from
  today on, and its day is put in the proposal.
- The list of kept folders has every overdue-looking contract that the register keeps, if its folder
  is found. A record's version of that list is only tested.
- `On hold, but not found` has every held contract whose folder wasn't seen.

These are proved of a run:
- It only removes a file, link or folder that an approved batch lists, and only if it has read the same
  contents at that path. It's only tested that it refuses a batch that was edited after approval.
- It removes nothing unless the local date has reached its batch's `As of:` day. It's only tested that an
  early run changes nothing else either.
- Before each removal, it checks that the register's four files look unchanged, and that by them the
  contract's folder is still due. What it then removes is inside that folder.
- Whenever it reads the register, it looks at every contract's folder for a symbolic link, and goes no
  further if it finds one.
- Nothing is removed until a plan that lists it is saved. Once a folder is gone, an outcome is saved.
  Saving one for a removal that stops partway, as for a late hold, is only tested.
- An outcome lists all that was removed from its folder, and nothing that the run didn't try to remove.
  One that's worked out after a crash is only tested.
- Nothing else in the program removes or renames a file, and only the code that keeps the records
  saves one.

These are proved of `holds`:
- It finds exactly the holds that are in force, and for each, exactly the contracts that it covers.
- A batch's note follows from its removals under that contract's name. It's `perhaps destroyed` if one
  has no outcome yet, or else `destroyed` if one took the whole folder, or else `destroyed in part` if
  one took anything. Otherwise there's no note. Reading the removals, and telling that one took the
  whole folder, are only tested.
- It changes no file.

### Checked as it runs
Just before it's removed, each file still has the identity, size and times that it had when it was
hashed. The program can write only in the archive and the records.

### Only tested
The tests check each of these, but nothing proves them:
- The CSV is split into rows, a period such as `7 years` and an amendment's kind are read rightly, and a
  register with mistakes, stray quotes or overlapping folders is refused.
- A contract gets no amendment or period that isn't its own.
- An edit changes what the program sees of a file, which is its identity, size and times. A run waits out
  a save that's under way, even behind a link or in another user's file.
- `propose` takes the folders that are due, and they then go. A parent waits for the folders under it to
  be gone.
- `--on` gives the same review and the same batch as waiting for that day would. A refused date saves
  nothing, and `As of:` is saved and printed.
- Links, mounts and open files are recognized, and files are hashed rightly. Mounts are only simulated.
- A batch runs only with the register and the archive that it was proposed for, and the locks keep two
  commands from changing things at once.
- `propose` leaves earlier batches as they are, even damaged ones.
- The plan and the outcome are written and read back intact, and damage to them is noticed.
- The record is exact after a crash, a power cut or a failing disk, and is printed rightly.
- The reasons are worded and printed rightly, and kept folders that are due or aren't registered are listed.
- A held folder that's there is found. The list of those that weren't has nothing else, is in order, and
  is saved and printed.
- `holds` lists things in order and once each, reads every batch, refuses a damaged one, and agrees with
  the records during a run and after a crash.
- Batches and records that an earlier version saved still open, run and match.

The tests put a kill, a signal, a cancel, a second run and an edit to each of the register's files at
every file operation of a run, and simulate power cuts and failing disks. They compare whole runs on
generated registers with a plain model, and try midnight in four time zones. A real second user and a
network disk haven't been tried.
