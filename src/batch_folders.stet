// The folders batch-N of the records: the names of their files, and which of them count as batches.
//
// A folder is a batch once it has its proposal. One with later files but no proposal is a damaged
// batch, and one with none of the files, as a crash can leave, is no batch. The three questions
// that are asked of the records differ on purpose about a damaged batch:
// - `all_batches` refuses it, since it may have destroyed something that would go unreported.
// - `open_batches` passes over it, so that it doesn't stop later runs.
// - `next_number` counts it, so that its files are never mixed with a new batch's.
import io
import ./failures { Refusal }

pub type BatchNumber = Int where it >= 1

// These are in the order in which they're saved.
pub table BatchFile | file_name: Str {
  proposal          | "proposal.json"
  approval          | "approval.json"
  removals          | "removals"  // a folder, which holds the journal
  closing           | "closing.json"
  record            | "record.txt"
}

pub data BatchFolder { path: Path, number: BatchNumber }

pub fn BatchFolder.new(records: Path, number: BatchNumber) -> BatchFolder {
  BatchFolder { path: "{records}/batch-{number}", number }
}

pub fn BatchFolder.path_of(self, file: BatchFile) -> Path { "{@path}/{file.file_name}" }

pub fn BatchFolder.has(self, file: BatchFile) -> Bool { io.exists(@path_of(file)) }

// The later files are looked for first, in case the proposal is arriving now.
fn BatchFolder.has_lost_proposal(self) -> Bool {
  BatchFile.all.any(file => file is not :proposal and @has(file)) and not @has(:proposal)
}

// A batch that has its record stays closed, even if it has lost its closing.
fn BatchFolder.is_open(self) -> Bool {
  @has(:proposal) and @has(:approval) and not @has(:closing) and not @has(:record)
}

// The numbers of the folders that pass the test, lowest first.
fn numbers_where<E>(
  records: Path,
  is_wanted: fn(BatchFolder) -> Bool fails E,
) -> List<BatchNumber> {
  var numbers = io.list_names(records)
    .filter_map(name => BatchNumber.of(try name.strip_prefix("batch-")?.parse_digits(10)))
  numbers.sort()
  numbers.dedup()  // A stray batch-01 has the same number as batch-1.
  numbers.filter(number => is_wanted(BatchFolder.new(records, number)))
}

// Every batch, oldest first.
pub fn all_batches(records: Path) -> List<BatchNumber> {
  if not io.exists(records) { return [] }
  numbers_where(records, folder => {
    if folder.has_lost_proposal() {
      missing = BatchFile.proposal.file_name
      fail Refusal { message: "batch {folder.number} is damaged: its {missing} is missing" }
    }

    folder.has(:proposal)
  })
}

// The batches that may have begun to be destroyed, and aren't closed.
pub fn open_batches(records: Path) -> List<BatchNumber> {
  numbers_where(records, folder => folder.is_open())
}

pub fn next_number(records: Path) -> BatchNumber {
  taken = numbers_where(records, folder => folder.has(:proposal) or folder.has_lost_proposal())
  (taken.last() else 0) + 1
}
