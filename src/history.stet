// What the batches have done to each contract's folder, according to their records.
import ./batch_folders
import ./journal { Journal, Removal, destructions_in }
import ./records
import ./reports

// What one batch did. If it took several tries at a folder, the case that's listed last counts.
table Fate | words: Str {
  in_part  | "destroyed in part"
  whole    | "destroyed"
  unknown  | "perhaps destroyed"
}

// Returns the notes to put after each contract, such as ", destroyed in batch 2", oldest first.
pub fn notes(folder: Path) -> Map<Text, Text> {
  var notes = Map<Text, Text>()
  for number in batch_folders.all_batches(folder) {
    batch = records.load_batch(folder, number)

    // They're read just once, or one that a run finished between two readings could be missed.
    removals = Journal.open(batch).removals()
    for contract, fate in fates(removals) {
      notes.get_or_insert(contract, "").add(", {fate.words} in batch {number}")
    }

    if batch.closing is some(closing) {
      _ = batch.confirm_record(reports.record(batch, closing, destructions_in(removals)))
    }
  }

  notes
}

// Leaves out a contract that lost nothing.
fn fates(removals: [Removal]) -> Map<Text, Fate> {
  claim every contract: Text { result.get(contract) == fate_of(contract, removals) }

  var fates = Map<Text, Fate>()
  for removal in removals {
    (contract, fate) = match removal {
      :planned(plan) => (plan.item.contract[..], Fate.unknown)
      :done(done) if done.is_whole() => (done.item.contract[..], Fate.whole)
      :done(done) if not done.item.entries.is_empty() => (done.item.contract[..], Fate.in_part)
      :done(_) => continue
    }

    edit so_far = fates.get_or_insert(contract, fate)
    if Int(fate) > Int(so_far) { so_far = fate }
  }

  fates
}

spec fn fate_of(contract: Str, removals: [Removal]) -> Fate? {
  if any removal in removals { removal is :planned(plan) and plan.item.contract == contract } {
    return :unknown
  }

  if any removal in removals {
    removal is :done(done) and done.item.contract == contract and done.is_whole()
  } {
    return :whole
  }

  if any removal in removals {
    removal is :done(done) and done.item.contract == contract and not done.item.entries.is_empty()
  } {
    return :in_part
  }

  none
}
