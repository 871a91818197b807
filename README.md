# dispose

Deletes contract folders when their retention periods end. It follows amendments, parent agreements
and holds, checks again before every file that it removes, and records exactly what was destroyed.
It runs on Linux. Build it with `stet release -o out/dispose`.

## Try it
With `dispose` on your PATH, in an empty folder:

```sh
mkdir -p register archive/acme/msa archive/acme/order archive/lease
echo signed | tee archive/acme/msa/msa.txt archive/acme/order/order.txt > archive/lease/lease.txt
chmod -R a-w archive

cat > register/retention.csv <<END
category,keep
sales,7 years
property,18 months
END
cat > register/contracts.csv <<END
contract,folder,category,parent,starts,ends
MSA,acme/msa,sales,,2008-01-01,2012-12-31
ORDER,acme/order,sales,MSA,,2013-06-30
LEASE,lease,property,,,2015-03-31
END
cat > register/amendments.csv <<END
contract,kind,signed,ends
LEASE,renewal,2015-01-15,2020-03-31
END
echo hold,contract,released,reason > register/holds.csv

dispose review               # each folder's disposal date, and why overdue-looking ones are kept
dispose propose              # saves all three folders as batch 1
dispose show 1               # lists every file, with its size and SHA-256
dispose approve 1 --by Ann
echo 'H1,ORDER,,Acme dispute' >> register/holds.csv
dispose run 1                # destroys the lease, and keeps the held order and its parent
```

The record is printed, and saved as `records/batch-1/record.txt`, beside the same facts as JSON.
`dispose cancel N` closes a batch without destroying any more of it. After Ctrl-C, a crash or a power
cut, run the batch again or cancel it. `--register`, `--archive` and `--records` name other folders.

The exit code is 0 if all went well, 1 if a run left part of its batch undestroyed, and 2 if the
command was refused or failed.

## The register
It's four CSV files in UTF-8, which the program never changes. Dates are YYYY-MM-DD, and columns of
your own are ignored.

| File | Columns |
|-|-|
| retention.csv | `category`, and `keep`, such as `7 years`, `18 months` or `permanent` |
| contracts.csv | `contract`, its `folder` below the archive, `category`, `parent` and `starts` (both may be blank), and the original date on which it `ends` |
| amendments.csv | `contract`, `kind` (`renewal` or `amendment`), `signed`, and the new date on which it `ends`. The one that was signed last counts |
| holds.csv | `hold`, `contract`, `released` (blank until it is), `reason` |

NOTES.md has the finer rules, and the questions that SPEC.md left open.

## How sure it is
**Proved,** for any register once it has been read:
- A folder isn't due while there's a hold on its contract, or on an agreement above it.
- A parent isn't due while any contract under it, at any depth, isn't.
- A folder isn't due until its whole period has run from its end date as last amended.
- A folder isn't due if a date is missing, if two rows or two changes of one day give different end
  dates, or if a change is signed in the future or after the end that it gives.
- A run destroys only entries whose paths and contents, as it has just read them, are in a batch that
  was approved with that same hash.
- A plan is saved before anything in a folder is removed. Before each single removal, the register is
  asked again, and has to say that the folder is due and that its own files haven't changed.

**Only tested:** reading the CSV files, noticing that they've changed, the other two contradictions
(an end before the start, and a renewal that shortens), that due folders do go, that a parent waits
for the folders under it to be gone, the inventory and the removal on disk, the explanations, and
that the record is exact. The tests put a hold, a kill, a signal and a second run at every file
operation of a run, and simulate power cuts and failing disks. Mounts are only simulated.

**Checked as it runs:** each file is still the one that was hashed, just before it's removed. The
program can write only in the archive and the records.

A hold that's saved in the instant between a check and the removal that follows comes too late for
that one file. It saves the rest, and the record shows what went.

On a test machine, with 100,000 contracts, proposing 10,000 folders of 20 files took 7 s, and
destroying them took 70 s.
