// What's saved about each batch. Every file is saved whole, in the folder batch-N of the records.
import codec
import io
import json { Json }
import sha256
import time { Date }
import unix { Process }
import ./batch_folders { BatchFile, BatchFolder, BatchNumber }
import ./failures { Refusal }
import ./inventory { Entry }
import ./survey { Finding }

// When a step was taken, and the ID of the user whose process took it.
pub data Signature { at: Moment, user: Int }

// A folder to destroy. `basis` says why it's due.
pub data Item { contract: Text, folder: Text, basis: Text, entries: List<Entry> }

// `register` and `archive` are full paths. A parent's item comes before those under it.
pub data Proposal {
  signature: Signature,
  register: Text,
  archive: Text,
  items: List<Item>,
  kept: List<Finding>,
  not_found: List<Finding> = [],  // the held contracts whose folders couldn't be found
  as_of: Date? = none,            // the day that `--on` gave, before which it can't be run
}

Proposal is Json { is_saved = true }

// `fingerprint` is that of the proposal that was approved.
pub data Approval { by: Text, signature: Signature, fingerprint: Text }

Approval is Json { is_saved = true }

// Ends a batch for good, so that an old approval can't outlast a dispute. `stayed` has the batch's
// folders that weren't destroyed, and `kept` the other folders that look overdue.
pub data Closing {
  signature: Signature,
  stayed: List<Finding>,
  kept: List<Finding>,
  not_found: List<Finding> = [],  // as the run found it, or if it was canceled, as it was proposed
  was_canceled: Bool = false,
}

Closing is Json { is_saved = true }

// `fingerprint` is the SHA-256 of proposal.json.
pub type Batch {
  pub readonly folder: BatchFolder,
  pub readonly proposal: Proposal,
  pub readonly fingerprint: Text,
  pub readonly approval: Approval? = none,
  pub readonly closing: Closing? = none,
}
  // An approval is only ever taken for the proposal that it was given to.
  claim if @approval is some(approval) { approval.fingerprint == @fingerprint }

pub fn Batch.number(self) -> BatchNumber { @folder.number }

pub fn sign() -> Signature { Signature { at: Clock.now(), user: Process.user() } }

pub fn create(records: Path) { io.make_folders(records) }

fn fingerprint(bytes: [u8]) -> Text { codec.hex(sha256.sha256(bytes)) }

pub fn decode<T: Json + Owned>(path: Path, bytes: [u8]) -> T {
  json.decode_saved<T>(bytes) catch e {
    fail Refusal { message: "{path.display()} is damaged: {e}" }
  }
}

fn load_if_saved<T: Json + Owned>(path: Path) -> T? {
  bytes = io.read(path) catch io.Error { reason: :missing, .. } { return none }
  decode<T>(path, bytes)
}

pub fn add_batch(records: Path, take proposal: Proposal) -> Batch {
  folder = BatchFolder.new(records, batch_folders.next_number(records))
  text = json.encode(proposal)
  io.make_folders(folder.path)
  io.save_new(folder.path_of(:proposal), text)
  Batch { folder, proposal, fingerprint: fingerprint(text) }
}

pub fn load_batch(records: Path, number: BatchNumber) -> Batch {
  folder = BatchFolder.new(records, number)
  path = folder.path_of(:proposal)
  bytes = io.read(path) catch io.Error { reason: :missing, .. } {
    fail Refusal { message: "there's no batch {number}" }
  }

  actual = fingerprint(bytes)
  approval = load_if_saved<Approval>(folder.path_of(:approval))
  if approval is some(given) and given.fingerprint != actual {
    fail Refusal { message: "{path.display()} has changed since it was approved" }
  }

  proposal = decode<Proposal>(path, bytes)

  // The record is saved after the closing, so it's looked for first, in case a run is ending now.
  has_record = folder.has(:record)
  closing = load_if_saved<Closing>(folder.path_of(:closing))
  if has_record and closing is none {
    missing = BatchFile.closing.file_name
    fail Refusal { message: "batch {number} has a record, but its {missing} is missing" }
  }

  Batch { folder, proposal, fingerprint: actual, approval, closing }
}

pub fn Batch.refuse_closed(self) {
  if @closing is not none {
    // Whoever closed it may have been killed before that was durable.
    io.sync(@folder.path)
    fail Refusal { message: "batch {@number()} is already closed" }
  }
}

pub fn Batch.approve(edit self, by: Str) {
  @refuse_closed()
  if @approval is not none {
    fail Refusal { message: "batch {@number()} is already approved" }
  }

  approval = Approval { by, signature: sign(), fingerprint: @fingerprint }
  io.save_new(@folder.path_of(:approval), json.encode(approval))
  @approval = approval
}

pub fn Batch.close(edit self, take closing: Closing) {
  io.save_new(@folder.path_of(:closing), json.encode(closing))
  @closing = closing
}

// Returns false if no record is saved yet. One that differs from `text` means that a file has been
// lost or altered, and there's no telling which.
pub fn Batch.confirm_record(self, text: Str) -> Bool {
  path = @folder.path_of(:record)
  saved = io.read(path) catch io.Error { reason: :missing, .. } { return false }
  if saved != text.bytes {
    fail Refusal { message: "{path.display()} doesn't match the files beside it: one is damaged" }
  }

  true
}

pub fn Batch.save_record(self, text: Str) {
  // Whoever closed it, or saved its record, may have been killed before that was durable.
  io.sync(@folder.path)
  if not @confirm_record(text) { io.save_new(@folder.path_of(:record), text) }
}
