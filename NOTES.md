# Notes

## Open questions
Where SPEC.md is silent, the program takes the choice that destroys less.
- **Does a hold on a parent agreement cover the contracts under it?** It does here.
- **Should one mistake in the register stop all disposal?** A doubtful end date keeps only that
  contract and its parents. But a hold, an amendment or a parent that names an unknown contract may
  be a typo for any contract, so nothing is proposed or removed until it's mended.
- **What if a hold arrives while its folder is being removed?** The removal stops before the next
  file, and the record says which files had gone. A file whose removal had already passed its check
  at that instant can't be saved.
- **Who may approve?** Anyone who may write the records folder, even the person who proposed.

## What must always hold
1. Nothing under a hold is removed, even if the hold arrived after approval.
2. No folder is removed before its retention period is over, counted from the end date as last
   amended.
3. A parent agreement stays as long as any contract under it must stay.
4. A folder with a missing or contradictory end date is kept.
5. Only what was approved is removed: nothing added or changed since, and nothing outside the folder.
6. The record says exactly what was destroyed, even after a crash or a power cut.
7. Every folder that looks overdue and was kept has its reason given.
