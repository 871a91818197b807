# dispose

Deletes contract folders when their retention periods end. It follows amendments, parent agreements
and holds, checks again before every file that it removes, and records exactly what was destroyed.
It runs on Linux. Build it with `stet release -o out/dispose`.

## Try it
With `dispose` on your PATH, in an empty folder:

```sh
mkdir -p register archive/acme/msa archive/acme/order archive/lease
echo signed | tee archive/acme/msa/msa.txt archive/acme/order/order.txt > archive/lease/lease.txt
chmod -R a-w archive

cat > register/retention.csv <<END
category,keep
sales,7 years
property,18 months
END
cat > register/contracts.csv <<END
contract,folder,category,parent,starts,ends
MSA,acme/msa,sales,,2008-01-01,2012-12-31
ORDER,acme/order,sales,MSA,,2013-06-30
LEASE,lease,property,,,2015-03-31
END
cat > register/amendments.csv <<END
contract,kind,signed,ends
LEASE,renewal,2015-01-15,2020-03-31
END
echo hold,contract,released,reason > register/holds.csv

dispose review               # each folder's disposal date, and why overdue-looking ones are kept
dispose propose              # saves all three folders as batch 1
dispose show 1               # lists every file, with its size and SHA-256
dispose approve 1 --by Ann
echo 'H1,ORDER,,Acme dispute' >> register/holds.csv
dispose run 1                # destroys the lease, and keeps the held order and its parent
dispose holds                # what each hold covers, and what has become of it
```

The record is printed, and saved as `records/batch-1/record.txt`, beside the same facts as JSON.
`dispose cancel N` closes a batch without destroying any more of it. After Ctrl-C, a crash or a power
cut, run the batch again or cancel it. `--register`, `--archive` and `--records` name other folders.

A review, a proposal and a record end with `On hold, but not found`, if a contract is under a hold,
its own or an agreement's above it, and its folder is missing or is behind one that this user can't
look into. **This is a warning only.** It stops nothing, and if that contract's files are really inside
a folder that's due, they're destroyed with it. So find them before you approve. `show`, `approve` and
`cancel` print the list as it was proposed, and a run's record has it as that run found it.

The exit code is 0 if all went well, 1 if a run left part of its batch undestroyed, and 2 if the
command was refused or failed.

## For a later day
To have a list ready ahead of a meeting, give `review` or `propose` the meeting's date. It's YYYY-MM-DD,
and has to be today or later.

```sh
dispose review --on 2091-01-07    # what will be due on that day
dispose propose --on 2091-01-07   # saves those folders as a batch
```

They take the register and the archive as they are now, and judge by that day which periods have ended,
which holds have been released and what looks overdue. You can show, approve or cancel the batch on
any day. Wherever its heading is printed, including in its record, `As of:    2091-01-07` follows the line
`Proposed:`.

**It can't be run before that day.** An early `run` exits with 2, names the day and changes nothing, so
the approval stands. From that day on, a run goes by the day on which it starts. Once the batch is closed,
`run` prints its record on any day.

## The register
It's four CSV files in UTF-8, which the program never changes. Dates are YYYY-MM-DD, and columns of
your own are ignored.

| File | Columns |
|-|-|
| retention.csv | `category`, and `keep`, such as `7 years`, `18 months` or `permanent` |
| contracts.csv | `contract`, its `folder` below the archive, `category`, `parent` and `starts` (both may be blank), the original date on which it `ends`, and optionally its `counterparty` |
| amendments.csv | `contract`, `kind` (`renewal` or `amendment`), `signed`, and the new date on which it `ends`. The one that was signed last counts |
| holds.csv | `hold`, `contract`, `released` (blank until it is), `reason`, and optionally `counterparty` and `category` |

Exports often write an empty date as 1900-01-01 or the like. So a date before 1971-01-01 counts as
blank in `released`, `signed` and both `ends` columns: the hold is in force, or the contract is kept
with its parents. **A contract that really ended before 1971 is never due.** `starts` may be any date.

## Holds on a counterparty or a category
A hold's row gives either a `contract`, or a `counterparty`, a `category` or both. It's then a hold on
each contract that matches all that it gives, including those that are listed later.

```csv
hold,contract,released,reason,counterparty,category
H1,,,Acme dispute,acme,
H2,,,Lease audit,,property
```

- A category matches exactly. A counterparty matches if the contract's contains it, ignoring case, so
  `acme` matches `Beta and ACME Ltd`. If a contract has several rows, any may match.
- In a hold's counterparty and a contract's alike, the invisible characters U+200B, U+FEFF and U+00AD
  are dropped. Then any run of white space, such as a no-break space or a line break, counts as one
  space, and is ignored at either end. If nothing is left, the cell is blank.
- **Another spelling needs its own row.** `acme` doesn't match `A.C.M.E.` or a former name, `Acme Ltd`
  doesn't match `AcmeLtd`, and `Muller` doesn't match `Müller`.
- A contract with no counterparty takes that of the nearest agreement above it that has one. If none
  has, it matches every counterparty. Leave it blank if it isn't known, since `n/a` counts as a name.
- The register is refused if a row, even a released one, gives a contract as well as one of the others,
  none of the three, a category that isn't in retention.csv, or a counterparty that no contract's contains.

`dispose holds` lists the contracts that each hold in force names or matches, and all those under them.
Rows with the same name are one hold. It changes nothing, and works during a run.

```
Holds in force: 1

Hold "H1" covers (3):
  "MSA" in "acme/msa": found
  "ORDER" in "acme/order": not found, destroyed in batch 2
  "NDA" in "acme/nda": not found
```

Each batch that removed anything under a contract's name adds a note: `destroyed`, `destroyed in part`,
or `perhaps destroyed` while a removal has no outcome yet. A folder that was destroyed under another
name, or as part of another contract's folder, has no note. So before you call one lost, look for its
path in the records. A damaged batch refuses the command.

NOTES.md has the finer rules.

## How sure it is
### Proved
These rules are about what the program decides and removes. That its reports show those decisions,
including the disposal dates and the list of what's due, is only tested.

The register:
- Once the files are read and split into rows, every hold, end date, amendment, parent and period
  reaches its contract, with the dates that were written. A date before 1971 counts as blank, except
  in `starts`.
- A contract has just the category, the parent and the counterparties that its rows give. A hold has
  the name, contract, counterparty and category of its row. Ignoring a counterparty's case and spacing,
  and telling that it's blank, are only tested.

What's due:
- A folder isn't due while there's a hold on its contract, or on an agreement above it. That includes
  a hold that matches by category or by counterparty, by the rules above.
- A parent isn't due while any contract under it, at any depth, isn't.
- A folder isn't due until its whole period has run from its end date as last amended. Renewals alone
  never make it due before its original end date would have.
- A folder isn't due if a date is missing, or if there's any of the contradictions in NOTES.md.
- A folder that none of these keeps is due.
- `run` and `holds` go by the machine's local date, whatever day a batch is for, and a run keeps to one
  date however often it reads the register.
- `review` and `propose` go by the day that `--on` gives, or else by the local date. Once they have that
  day, they list and choose folders without looking at the clock. `--on` takes exactly the dates from
  today on, and its day is put in the proposal.
- The list of kept folders has every overdue-looking contract that the register keeps, if its folder
  is found. A record's version of that list is only tested.
- `On hold, but not found` has every held contract whose folder wasn't seen.

`holds`:
- It finds exactly the holds that are in force, and for each, exactly the contracts that it covers.
- A batch's note follows from its removals under that contract's name. It's `perhaps destroyed` if one
  has no outcome yet, or else `destroyed` if one took the whole folder, or else `destroyed in part` if
  one took anything. Otherwise there's no note. Reading the removals, and telling that one took the
  whole folder, are only tested.
- It changes no file.

A run:
- It only removes a file, link or folder that an approved batch lists, and only if it has read the same
  contents at that path. That it refuses a batch that was edited after approval is only tested.
- It removes nothing unless the local date has reached its batch's `As of:` day. That an early run
  changes nothing else either is only tested.
- Before each removal, it checks that the register's four files look unchanged, and that by them the
  contract's folder is still due. What it then removes is inside that folder.
- Whenever a run reads the register, it looks at every contract's folder for a symbolic link, and
  goes no further if it finds one.
- Nothing is removed until a plan that lists it is saved. Once a folder is gone, an outcome is saved.
  Saving one for a removal that stops partway, as for a late hold, is only tested.
- An outcome lists all that was removed from its folder, and nothing that the run didn't try to remove.
  One that's worked out after a crash is only tested.
- Nothing else in the program removes or renames a file, and only the code that keeps the records
  saves one.

### Only tested
- Splitting the CSV, reading a period such as `7 years`, and refusing a register with mistakes, stray
  quotes or overlapping folders.
- That a contract gets no amendment or period that isn't its own.
- That an edit changes what the program sees of a file, which is its identity, size and times, and
  that a save that's under way is waited out, even behind a link or in another user's file.
- That `propose` takes the folders that are due and that they then go, and that a parent waits for
  the folders under it to be gone.
- That `--on` gives the same review and the same batch as waiting for that day would, that a refused
  date saves nothing, and that `As of:` is saved and printed.
- Recognizing links, mounts and open files, and hashing. Mounts are only simulated.
- That a batch runs only with the register and the archive that it was proposed for, and the locks.
- That `propose` leaves earlier batches as they are, even damaged ones.
- That the plan and the outcome are written and read back intact, and that damage to them is noticed.
- The record after a crash, a power cut or a failing disk, and how it's printed.
- Wording and printing the reasons, and listing the kept folders that are due or aren't registered.
- Looking for a held folder, and that the list of those that weren't found has nothing else, is in
  order, and is saved and printed.
- That `holds` lists things in order and once each, reads every batch, refuses a damaged one, and
  agrees with the records during a run and after a crash.
- That batches and records that an earlier version saved still open, run and match.

The tests put a kill, a signal, a cancel, a second run and an edit to each of the register's files at
every file operation of a run, and simulate power cuts and failing disks. They compare whole runs on
generated registers with a plain model, and try midnight in four time zones.

### Checked as it runs
Just before it's removed, each file still has the identity, size and times that it had when it was
hashed. The program can write only in the archive and the records.

### What can still get past
- A hold that's saved in the instant between a check and the removal that follows comes too late for
  that one file. It saves the rest, and the record shows what went.
- Linux can't tell whether a register file is open for writing if it's on a network disk, or if it's
  another user's and you aren't root. A run then waits until the register has been unchanged for 20 s, in
  place of 2. **A save that pauses for longer can still get past,** and the holds or renewals that it
  hasn't written yet protect nothing.
- A register file that's been cut short can look whole, and the holds or renewals that it lost then
  protect nothing.
- Stray quotes that join two rows, or a header and a row, are refused if the lines look like rows. But
  stray quotes in a cell of several lines can still hide a row, and so a hold or a renewal.
- A hold protects the folder that the register names. It doesn't protect files that are really in
  another, whether by a misspelling, a move or a link inside the held folder. There's a warning only
  if the named folder can't be found.
- With `--on`, a missing folder isn't warned of if its hold is released before that day. If that hold is
  then extended, the first warning is in the record, as it is for any hold that comes after the proposal.
- A hold on a counterparty misses a contract that spells the name another way, even by a missing
  space or by an invisible character other than the three above. Nor does `YILMAZ` match `Yılmaz`.
  There's no warning so long as one contract has the hold's spelling.
- A hold on a category misses a contract whose category is mistyped. That contract has no period, and is
  kept. But the hold can then miss the contracts under it too, and those may be destroyed.
- Only a held contract is warned of when its folder isn't found. Any other whose files are really in
  a folder that's due loses them, and neither the proposal nor the record names it.
- A file that's opened for writing after the run has hashed it is still removed, and what's written
  to it afterward is lost.
- If you put files back from a backup after a crash, and before `run` or `cancel`, the record doesn't
  say that they were destroyed. If you make the empty folder that a refusal asks for, while the real
  archive is only renamed, all of that folder's files are recorded as destroyed.
- `review`, `propose` and `holds` don't wait for a save, so they can miss a hold while it's being written.
- An open batch that's damaged, even by a newline added to its approved proposal.json, can't be
  canceled, and stops every later run until the file is restored.
- After a crash, a batch can't be canceled while its archive has another path, even with a link at the
  old one, or while the interrupted folder is a link or can't be looked into.
- A read-only folder is left writable if it's setgid and its owner isn't in its group, or if it's moved
  during its removal.
- With a umask of 022, a second person can't approve or cancel a batch.
- A batch's number is used again if the latest batch's folder has been filed elsewhere, so two disposal
  records can have one number.
- `propose` takes folders that this user can't remove, and only the run finds that out. If the archive
  itself is the cause, the reason calls it `""`.
- A register file that's a link out of the register's folder is refused with advice to edit
  package.stet. Move the file into that folder instead.
- An agreement with many counterparties is slow. With 1,000 of them, 20,000 orders under it that give
  none, and 200 holds on other counterparties, `review` took 30 to 50 s.
- `holds` only knows of the batches in the records folder that it's given. If that folder, or a batch's
  whole folder, is missing, what was destroyed there is just `not found`.
- A contract's folder that's a symbolic link isn't seen if it's behind one that this user can't look
  into. One that's made during a run isn't seen until the register next changes.
- After a crash, files that were moved out of the interrupted folder are recorded as found gone. So
  are all of them if another disk that looks like the archive is mounted in its place.
- A file that can't be unlinked, such as an immutable one, leaves its folder destroyed in part.
- Anyone who may write a batch's folder may approve it, even the person who proposed it, under any name.
- A file that's lost from the records is only sure to be noticed while the batch's record.txt is there.
- The machine's clock and time zone are trusted.

On a test machine, with 100,000 contracts, proposing 10,000 folders of 20 files took 7 s, and
destroying them took 70 s. With 200 holds on counterparties, `review`, `propose` and `holds` take about
1 s. But a contract with no counterparty is listed under every such hold, and its reason names them all.
With 95,000 of those, all overdue, a report was up to 1.1 GB, and took about 10 s and up to 5 GB of memory.
