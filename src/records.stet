// What's saved about each batch. Every file is saved whole, in the folder batch-N of the records.
import codec
import io
import json { Json }
import sha256
import time { Date }
import unix { Process }
import ./failures { Refusal }
import ./inventory { Entry }
import ./survey { Kept }

// When a step was taken, and the ID of the user whose process took it.
pub data Signature { at: Moment, user: Int }

// A folder to destroy. `basis` says why it's due.
pub data Item { contract: Text, folder: Text, basis: Text, entries: List<Entry> }

// `register` and `archive` are full paths. A parent's item comes before those under it.
pub data Proposal {
  signature: Signature,
  register: Text,
  archive: Text,
  items: List<Item>,
  kept: List<Kept>,
  not_found: List<Kept> = [],  // the held contracts whose folders couldn't be found
  as_of: Date? = none,         // the day that `--on` gave, before which it can't be run
}

Proposal is Json { is_saved = true }

// `fingerprint` is that of the proposal that was approved.
pub data Approval { by: Text, signature: Signature, fingerprint: Text }

Approval is Json { is_saved = true }

// Ends a batch for good, so that an old approval can't outlast a dispute. `stayed` has the batch's
// folders that weren't destroyed, and `kept` the other folders that look overdue.
pub data Closing {
  signature: Signature,
  stayed: List<Kept>,
  kept: List<Kept>,
  not_found: List<Kept> = [],  // as the run found it, or if it was canceled, as it was proposed
  was_canceled: Bool = false,
}

Closing is Json { is_saved = true }

pub type BatchNumber = Int where it >= 1

// `fingerprint` is the SHA-256 of proposal.json.
pub type Batch {
  pub readonly folder: Path,
  pub readonly number: BatchNumber,
  pub readonly proposal: Proposal,
  pub readonly fingerprint: Text,
  pub readonly approval: Approval? = none,
  pub readonly closing: Closing? = none,
}
  // An approval is only ever taken for the proposal that it was given to.
  claim if @approval is some(approval) { approval.fingerprint == @fingerprint }

pub fn sign() -> Signature { Signature { at: Clock.now(), user: Process.user() } }

pub fn create(records: Path) { io.make_folders(records) }

fn batch_folder(records: Path, number: BatchNumber) -> Path { "{records}/batch-{number}" }

fn record_path(folder: Path) -> Path { "{folder}/record.txt" }

fn fingerprint(bytes: [u8]) -> Text { codec.hex(sha256.sha256(bytes)) }

pub fn decode<T: Json + Owned>(path: Path, bytes: [u8]) -> T {
  json.decode_saved<T>(bytes) catch e {
    fail Refusal { message: "{path.display()} is damaged: {e}" }
  }
}

fn load_if_saved<T: Json + Owned>(path: Path) -> T? {
  bytes = io.read(path) catch io.Error { reason: :missing, .. } { return none }
  decode<T>(path, bytes)
}

fn folder_numbers(records: Path) -> List<BatchNumber> {
  var numbers = io.list_names(records)
    .filter_map(name => BatchNumber.of(try name.strip_prefix("batch-")?.parse_digits(10)))
  numbers.sort()
  numbers.dedup()  // A stray batch-01 has the same number as batch-1.
  numbers
}

// A batch's folder may be empty, if a crash came before its proposal was saved.
fn has_proposal(records: Path, number: BatchNumber) -> Bool {
  io.exists("{batch_folder(records, number)}/proposal.json")
}

const later_names: [Str] = ["approval.json", "removals", "closing.json", "record.txt"]

// Whether the batch has any of the files that are saved after its proposal.
fn has_later_files(records: Path, number: BatchNumber) -> Bool {
  later_names.any(name => io.exists("{batch_folder(records, number)}/{name}"))
}

// Every batch, oldest first. It refuses to pass over one that has lost its proposal, since that may
// have destroyed something.
pub fn all_batches(records: Path) -> List<BatchNumber> {
  if not io.exists(records) { return [] }
  folder_numbers(records).filter(number => {
    // These are saved after the proposal, so they're looked for first, in case it's arriving now.
    has_more = has_later_files(records, number)
    if has_proposal(records, number) { return true }
    if has_more {
      fail Refusal { message: "batch {number} is damaged: its proposal.json is missing" }
    }

    false
  })
}

// The batches that may have begun to be destroyed, and aren't closed.
pub fn open_batches(records: Path) -> List<BatchNumber> {
  folder_numbers(records).filter(number => {
    folder = batch_folder(records, number)
    has_proposal(records, number)
      and io.exists("{folder}/approval.json")
      and not io.exists("{folder}/closing.json")
      and not io.exists(record_path(folder))
  })
}

pub fn add_batch(records: Path, take proposal: Proposal) -> Batch {
  // A batch that has lost its proposal still has its number.
  taken = folder_numbers(records)
    .filter(number => has_proposal(records, number) or has_later_files(records, number))
  number = (taken.last() else 0) + 1
  folder = batch_folder(records, number)
  text = json.encode(proposal)
  io.make_folders(folder)
  io.save_new("{folder}/proposal.json", text)
  Batch { folder, number, proposal, fingerprint: fingerprint(text) }
}

pub fn load_batch(records: Path, number: BatchNumber) -> Batch {
  folder = batch_folder(records, number)
  path: Path = "{folder}/proposal.json"
  bytes = io.read(path) catch io.Error { reason: :missing, .. } {
    fail Refusal { message: "there's no batch {number}" }
  }

  actual = fingerprint(bytes)
  approval = load_if_saved<Approval>("{folder}/approval.json")
  if approval is some(given) and given.fingerprint != actual {
    fail Refusal { message: "{path.display()} has changed since it was approved" }
  }

  proposal = decode<Proposal>(path, bytes)

  // The record is saved after the closing, so it's looked for first, in case a run is ending now.
  has_record = io.exists(record_path(folder))
  closing = load_if_saved<Closing>("{folder}/closing.json")
  if has_record and closing is none {
    fail Refusal { message: "batch {number} has a record, but its closing.json is missing" }
  }

  Batch { folder, number, proposal, fingerprint: actual, approval, closing }
}

pub fn Batch.refuse_closed(self) {
  if @closing is not none {
    // Whoever closed it may have been killed before that was durable.
    io.sync(@folder)
    fail Refusal { message: "batch {@number} is already closed" }
  }
}

pub fn Batch.approve(edit self, by: Str) {
  @refuse_closed()
  if @approval is not none {
    fail Refusal { message: "batch {@number} is already approved" }
  }

  approval = Approval { by, signature: sign(), fingerprint: @fingerprint }
  io.save_new("{@folder}/approval.json", json.encode(approval))
  @approval = approval
}

pub fn Batch.close(edit self, take closing: Closing) {
  io.save_new("{@folder}/closing.json", json.encode(closing))
  @closing = closing
}

// Returns false if no record is saved yet. One that differs from `text` means that a file has been
// lost or altered, and there's no telling which.
pub fn Batch.confirm_record(self, text: Str) -> Bool {
  path = record_path(@folder)
  saved = io.read(path) catch io.Error { reason: :missing, .. } { return false }
  if saved != text.bytes {
    fail Refusal { message: "{path.display()} doesn't match the files beside it: one is damaged" }
  }

  true
}

pub fn Batch.save_record(self, text: Str) {
  // Whoever closed it, or saved its record, may have been killed before that was durable.
  io.sync(@folder)
  if not @confirm_record(text) { io.save_new(record_path(@folder), text) }
}
