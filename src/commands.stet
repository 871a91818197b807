// The commands. Each returns the text to print.
import io
import system
import time { Date }
import zone
import ./archive
import ./proposing
import ./records { BatchNumber, Proposal, Refusal }
import ./register_folder
import ./reports
import ./schedule { Schedule }
import ./survey

pub data Places { register: Path, archive: Path, records: Path }

fn today() -> Date { zone.local(system.time_zone()).to_local(Clock.now()).date }

fn read_schedule(places: Places, top: io.Folder) -> Schedule {
  register = register_folder.read(places.register)
  archive.refuse_links(top, register)
  Schedule.new(register, today())
}

pub fn review(places: Places) -> Text {
  top = io.Folder.open_to_read(places.archive)
  survey.review(read_schedule(places, top), top)
}

// Otherwise a disposal could take the register or the records with it.
fn refuse_nesting(places: Places) {
  if io.is_within(places.register, places.archive) or io.is_within(places.records, places.archive) {
    fail Refusal { message: "the register and the records have to be outside the archive" }
  }
}

pub fn propose(places: Places) -> Text {
  refuse_nesting(places)
  top = io.Folder.open_to_read(places.archive)
  records.create(places.records)
  _lock = records.lock(places.records)
  proposing.Choice { items, kept } = take proposing.choose(read_schedule(places, top), top)
  if items.is_empty() {
    return "There's nothing to propose.\n" + survey.kept_section(kept)
  }

  proposal = Proposal {
    signature: records.sign(),
    register: io.real_path(places.register),
    archive: io.real_path(places.archive),
    items,
    kept,
  }

  reports.proposal(records.add_batch(places.records, proposal), lists_files: false)
}

pub fn approve(places: Places, number: BatchNumber, by: Str) -> Text {
  _lock = records.lock(places.records)
  var batch = records.load_batch(places.records, number)
  batch.approve(by)
  reports.proposal(batch, lists_files: false)
}

pub fn show(places: Places, number: BatchNumber) -> Text {
  reports.proposal(records.load_batch(places.records, number), lists_files: true)
}
