# Reviews

## 2027-01-07, of 8891e18
All of this was tried in the built program, as root on ext4. Other users' permissions, mounts and power
cuts weren't tried.

- The register: line endings, encodings, repeated columns, stray quotes, files that are cut short, linked
  or being saved, and counterparties in several scripts. Odd `--on` dates, and eight time zone settings.
- The archive: names that aren't UTF-8, trees 1,500 deep, immutable files, links, and records inside it.
- Two commands at once, and 60 generated archives with nested folders and two overlapping batches, each
  with three kills or signals and a late hold. Each time, the records listed exactly what had gone, the
  held folder was whole, and the modes were as before.
- Size: 100,000 contracts with 5,000 holds, and 1.2 million amendments, were each reviewed in under 4 s.
  Destroying 40,000 folders took 22 s, and one folder of 300,000 files took 12 s.

### Bugs, worst first
Each starts from this, in an empty folder:

```sh
mkdir -p register archive/a
echo signed > archive/a/a.txt
printf 'category,keep\nsales,7 years\n' > register/retention.csv
printf 'contract,folder,category,parent,starts,ends\nA,a,sales,,,2010-01-31\n' > register/contracts.csv
echo contract,kind,signed,ends > register/amendments.csv
echo hold,contract,released,reason > register/holds.csv
dispose propose
dispose approve 1 --by Ann
```

**1. A held folder is destroyed if holds.csv is a symbolic link and is being saved.**

```sh
echo H1,A,,dispute >> register/holds.csv
mv register/holds.csv register/holds-2027.csv
ln -s holds-2027.csv register/holds.csv
dispose holds    # H1 covers A
{ echo hold,contract,released,reason; sleep 6; echo H1,A,,dispute; } > register/holds-2027.csv &
sleep 1
dispose run 1
```

- Right: the run waits for the save, keeps A and exits with 1, as it does without the link. A is held both
  before and after the save. NOTES.md says that a run reads the register only once "no program has it open
  for writing (where Linux can tell)", and Linux can tell for this user's own file on a local disk.
- Seen: after 2 s it destroys A and exits with 0. The record doesn't mention the hold. Afterwards `holds`
  says `"A" in "a": not found, destroyed in batch 1`. A linked amendments.csv loses a renewal in the same
  way, and its folder goes early.

**2. A stray quote in the header hides the holds below it, and their folders are destroyed.** It takes two
stray quotes in a column of the user's own, so it should be rare.

```sh
printf 'hold,contract,released,reason,"notes\nH1,A,,dispute,\nH2,A,,audit,"\n' > register/holds.csv
dispose run 1
```

- Right: the register is refused, as it is if the first quote is one line lower. NOTES.md refuses a quoted
  cell "if two of a row's lines look like rows", and nothing under a hold may be removed.
- Seen: A is destroyed, with exit code 0 and no warning. `holds` says `Holds in force: 0`.

**3. `propose` saves a new proposal into an old batch that has lost its own.** No contract's files are lost.

```sh
rm records/batch-1/proposal.json
dispose propose
dispose approve 1 --by Ann
```

- Right: the new batch gets a number of its own, or `propose` is refused. Batch 1 still has its approval,
  and `holds` calls it damaged, as NOTES.md says.
- Seen: `propose` says `Batch 1 is waiting for approval.` and exits with 0. But `approve 1` and `cancel 1`
  fail with `records/batch-1/proposal.json has changed since it was approved`, and from then on so does
  the run of a later batch. If batch 1 was closed, the new proposal is saved beside its disposal record,
  and can't be approved either.

### Gaps for the owner to decide
Each of these was seen. These are new:
- **A holds.csv that's cut short is taken as whole,** if its last row still has all its cells, as when an
  export dies. The folders whose holds were cut off are destroyed with no warning.
- **White space inside a name counts as another spelling.** A hold on `Acme Ltd` misses a contract whose
  counterparty has a no-break space, two spaces or a line break there, though they look the same. One with
  a no-break space was destroyed. A cell with only a zero-width space counts as a name, and not as blank.
  Nor does `YILMAZ` match `Yılmaz`.
- **Stray quotes can still hide one hold,** if the first is in a reason that has two lines of its own and
  isn't the last column. With all six columns, the lines `H1,B,,"Letter of 3 May`, `see file,,` and
  `H2,A,,",,` are one hold on B, and A is due.
- **`holds` can make a destroyed folder look lost.** It says just `not found` if the contract has been
  renamed since, or was listed only after its folder went with its parent's, though the record lists that
  very folder. The ticket asks for notes by name, but also for `destroyed` exactly when the records say so.
- **Only a held contract is warned of when its folder isn't found.** One that runs until 2030 and is listed
  as `a\c` went with the unrelated, expired `a`. Neither the proposal nor the record mentioned it.
- **An open batch that's damaged stops every later run,** and can't be canceled. Adding a newline to an
  approved proposal.json does it. The message names the file, but no way out.
- **A link from the register's folder to a file outside it is refused,** which is safe. But the message
  tells the user to edit package.stet, and neither README.md nor NOTES.md gives the rule.

README.md or NOTES.md already names these:
- **Running an `--on` batch early can destroy held files before any warning.** C was held until 2030, and
  its files were really inside a due folder. `propose --on 2091-01-07` didn't mention C, and a run today
  destroyed them. This is the open question in NOTES.md, and the gap that's most worth closing.
- What a link in a held folder leads to is destroyed with its own folder, with no warning. So are the
  files of a held contract whose folder is swapped for a link during the run, with one only in the record.
- After a kill, 19,998 files that were moved away to preserve them were recorded as destroyed, found gone.
- An immutable file leaves its folder destroyed in part.
- With a mistyped `--records`, `holds` shows a destroyed folder as just `not found`.
- Whoever proposed a batch can approve it, under any name.

## 2027-01-07, second review, of 2469e4f
The code is the same as above, so those bugs and gaps still stand. This one looked elsewhere, in the built
program on ext4. For ordinary permissions it ran as root with no capabilities, by `setpriv`, on files with
other owners and groups. A real second user, mounts and power cuts weren't tried.

These showed no fault:
- Replacing the register's whole folder in the middle of a run, by a rename, a copy or a link, with a new
  hold in it. The run stopped each time. Replacing the records' folder with a copy left the record whole.
- `nohup`, a full or closed output, a limit on file size, running from inside the folder that's being
  destroyed, a signal while a 3 GB file is hashed, and 24 signals around the closing of a batch.
- A file that another program has leased or keeps reopening, 101 hard links to one file, paths of 6,000
  bytes, an archive whose own path isn't UTF-8, and names that look like the program's escapes.
- A chain of 2,000 parents, and a contract with 5,000 renewals.

### Bugs, worst first
Both should be rare, and neither takes a folder that's held or isn't due. Each starts from the first
script in the review above.

**1. A file that's opened for writing while its folder is being checked is removed, and the work is lost.**

```sh
dispose cancel 1
truncate -s 5G archive/a/scans    # so that checking the folder takes a few seconds
dispose propose
dispose approve 2 --by Ann
dispose run 2 &
sleep 3
exec 3>> archive/a/a.txt          # nothing has been removed yet
wait $!
echo 'new work' >&3
```

- Right: A is kept and the run exits with 1, as it does if a.txt is opened before the run. NOTES.md keeps a
  folder whole if a file in it "is open for writing", and this one was from before the first removal on.
- Seen: A is destroyed, with exit code 0. The write succeeds, but goes to a file that no longer has a name.
  The same happens to a file that's opened while the ones ahead of it are being removed.

**2. A read-only folder that stays is left writable, if it's setgid and its owner isn't in its group.**

```sh
chgrp 4242 archive    # any group that this user isn't in
chmod 2555 archive
setpriv --bounding-set=-all --inh-caps=-all dispose run 1
stat -c %a archive
```

- Right: the archive is read-only afterwards, as it is when the group is the user's own. Or else A is kept,
  with the reason.
- Seen: its mode is 755, so it has gained write permission and lost setgid. The run exits with 0 and says
  nothing of it. The folder of an agreement that runs until 2030 was left in the same way, when an
  expired order inside it went.

### Gaps for the owner to decide
Each of these was seen. These are new:
- **Restoring from a backup after a crash hides what was destroyed.** A kill came after about 8,000 files
  had gone, and then a hold. The files were put back, and `cancel` recorded `Destroyed (0)`. `holds` then
  said just `found`. NOTES.md warns against moving files out before `run` or `cancel`, but not against this.
- **`holds` doesn't wait for a save.** While holds.csv was being written, it said `Holds in force: 0`.
- **With the usual umask of 022, a second person can't approve or cancel.** In a records folder that a group
  may write, a new batch's folder is still writable only by whoever proposed it. NOTES.md says that anyone
  who may write the records folder may approve. A umask of 002 gives the group that right.
- **`propose` takes folders that this user can't remove,** such as another owner's read-only ones, so that's
  only learned after approval. If the archive itself is the cause, the reason is `"" can't be made writable`.
- **After a crash, a batch can't be canceled** while its archive has another path, even with a link at the
  old one, or while the interrupted folder is a link or can't be looked into. The messages give no way out.
- **A folder that's moved to safety during its removal stays writable.** The run does stop.
- **A batch's number is used again** if the latest batch's folder has been filed elsewhere, so two disposal
  records can have one number.
- **An agreement with many counterparties is slow.** With 1,000 of them, 20,000 orders under it that give
  none, and 200 holds on other counterparties, `review` took 32 s.

NOTES.md already names these:
- **A held folder is destroyed if holds.csv is another user's and its save pauses for over 2 s.** It's the
  first review's bug 1 with no link, and with exit code 0. NOTES.md allows it, by "where Linux can tell".
  But the holds may well belong to someone other than whoever runs the batch, so this is the gap here
  that's most worth closing. README.md doesn't list it under "What can still get past".
- After a crash, the archive was renamed and an empty one made in its place. Following the refusal's advice
  to make an empty folder then recorded 20,000 files as destroyed, though all were in the renamed archive.
- If the archive is append-only, or is sticky and another user's, a contract's folder is emptied and then
  can't be removed. The record says IN PART.
