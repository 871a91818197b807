// The commands. Each returns the text to print.
import io
import system
import time { Date }
import zone
import ./archive
import ./batch_folders { BatchNumber }
import ./coverage
import ./display { quoted }
import ./disposal
import ./failures { Refusal }
import ./journal { Journal }
import ./layout
import ./proposing
import ./recheck { Recheck }
import ./records { Batch, Closing, Proposal }
import ./register_folder
import ./removal
import ./reports
import ./reviewing
import ./schedule { Schedule }

pub data Places { register: Path, archive: Path, records: Path }

fn today() -> Date {
  // It's the date that the machine's clock shows in the machine's zone.
  claim if succeeds {
    last Clock.now returned now
      and last system.time_zone returned setting
      and last zone.local(setting) returned here
      and result == here.to_local(now).date
  }

  zone.local(system.time_zone()).to_local(Clock.now()).date
}

// Reads the date that follows `--on`.
pub fn parse_day(given: Str) -> Date {
  // It takes exactly the dates from today on.
  claim if succeeds {
    Date.parse(given) == result and last today returned now and now <= result
  }

  claim if fails and Date.parse(given) is some(date) {
    today failed _ or (last today returned now and date < now)
  }

  day = Date.parse(given)
    else fail Refusal { message: "--on needs a real date as YYYY-MM-DD, and not {quoted(given)}" }
  if day < today() {
    fail Refusal { message: "--on needs today or a later day, and not {quoted(given)}" }
  }

  day
}

fn read_schedule(places: Places, top: io.Folder, as_of: Date? = none) -> Schedule {
  register = register_folder.read(places.register)
  archive.refuse_links(top, register)
  Schedule.new(register, as_of else today())
}

// Whether the schedule is that of the register as it was read, on `as_of` or else today.
spec fn is_judged_by(schedule: Schedule, as_of: Date?) -> Bool {
  (last register_folder.read(_) returned register and schedule.register == register)
    and if as_of is some(day) { schedule.day == day } else { today returned schedule.day }
}

pub fn review(places: Places, as_of: Date?) -> Text {
  claim before reviewing.report(schedule, _) { is_judged_by(schedule, as_of) }

  top = io.Folder.open_to_read(places.archive)
  reviewing.report(read_schedule(places, top, as_of), top)
}

// It takes no lock, so it works during a run.
pub fn holds(places: Places) -> Text {
  claim never uses files except [files.read]
  claim before Schedule.new(_, day) { today returned day }

  top = io.Folder.open_to_read(places.archive)
  coverage.report(read_schedule(places, top), top, places.records)
}

// Keeps other commands from changing anything in `folder` until the result is dropped.
fn lock(folder: Path) -> io.Lock {
  io.lock("{folder}/", wait: 0s) catch io.Error { reason: :busy, .. } {
    fail Refusal { message: "it's busy: another command is at work in {folder.display()}" }
  }
}

// Otherwise a disposal could take the register or the records with it.
fn refuse_nesting(places: Places) {
  if io.is_within(places.register, places.archive) or io.is_within(places.records, places.archive) {
    fail Refusal { message: "the register and the records have to be outside the archive" }
  }
}

pub fn propose(places: Places, as_of: Date?) -> Text {
  claim before proposing.choose(schedule, _) { is_judged_by(schedule, as_of) }
  claim before records.add_batch(_, proposal) {
    last proposing.choose(_, _) returned choice
      and proposal.items == choice.items
      and proposal.as_of == as_of
  }

  refuse_nesting(places)
  top = io.Folder.open_to_read(places.archive)
  records.create(places.records)
  _lock = lock(places.records)
  proposing.Choice { items, kept, not_found } =
    take proposing.choose(read_schedule(places, top, as_of), top)
  if items.is_empty() {
    return "There's nothing to propose.\n"
      + layout.kept_section(kept)
      + layout.not_found_section(not_found)
  }

  proposal = Proposal {
    signature: records.sign(),
    register: io.real_path(places.register),
    archive: io.real_path(places.archive),
    items,
    kept,
    not_found,
    as_of,
  }

  reports.proposal(records.add_batch(places.records, proposal), lists_files: false)
}

pub fn approve(places: Places, number: BatchNumber, by: Str) -> Text {
  _lock = lock(places.records)
  var batch = records.load_batch(places.records, number)
  batch.approve(by)
  reports.proposal(batch, lists_files: false)
}

pub fn show(places: Places, number: BatchNumber) -> Text {
  batch = records.load_batch(places.records, number)
  journal = Journal.open(batch)
  if batch.closing is some(closing) {
    text = reports.record(batch, closing, journal.destructions())
    _ = batch.confirm_record(text)
    return text
  }

  if journal.is_empty() { return reports.proposal(batch, lists_files: true) }
  reports.progress(batch, journal.destructions(), journal.unfinished())
}

// A proposal for a later day hasn't warned of the holds that are released before then.
fn refuse_unready(batch: Batch, day: Date) {
  var reasons = List<Text>()
  if batch.approval is none { reasons.push("isn't approved") }
  if batch.proposal.as_of is some(first) and day < first {
    reasons.push("can't be run before {first}")
  }

  if not reasons.is_empty() {
    fail Refusal { message: "batch {batch.number()} {reasons.join(", and ")}" }
  }
}

// Another register wouldn't have the holds, and another archive isn't what was approved.
fn refuse_other_place(given: Path, proposed: Str) {
  if io.real_path(given) != proposed {
    fail Refusal {
      message: "the batch was proposed for {quoted(proposed)}, and not {quoted(given.display())}",
    }
  }
}

// Opens the batch's archive, and records what interrupted runs destroyed there. That covers other
// batches too, or they might later take this one's removals for their own.
fn open_recovered(places: Places, batch: Batch) -> io.Folder {
  refuse_other_place(places.archive, batch.proposal.archive)
  top = io.Folder.open_to_edit(places.archive)
  removal.recover(top, Journal.open(batch))
  for number in batch_folders.open_batches(places.records) {
    if number == batch.number() { continue }
    other = records.load_batch(places.records, number)
    if other.proposal.archive == batch.proposal.archive {
      removal.recover(top, Journal.open(other))
    }
  }

  top
}

// The disposal record, and whether all of its batch was destroyed.
pub data Record { text: Text, is_complete: Bool }

// A closed batch only has its record saved, if a crash came before that.
pub fn run(places: Places, number: BatchNumber) -> Record {
  // Nothing goes early. Whatever day the batch is for, every schedule is for the local date, even
  // one that's made again in the middle of the run.
  claim before Schedule.new(_, day) { today returned day }

  refuse_nesting(places)
  _lock = lock(places.records)
  var batch = records.load_batch(places.records, number)
  if batch.closing is none {
    day = today()
    refuse_unready(batch, day)
    refuse_other_place(places.register, batch.proposal.register)
    _archive_lock = lock(places.archive)
    top = open_recovered(places, batch)
    {
      var recheck = Recheck.new(places.register, top, day)
      batch.close(disposal.carry_out(batch, top, edit recheck))
    } catch e {
      io.print_error(
        "dispose: batch {number} stopped early, and `show {number}` lists what has gone"
      )
      fail e
    }
  }

  write_record(batch)
}

pub fn cancel(places: Places, number: BatchNumber) -> Text {
  _lock = lock(places.records)
  var batch = records.load_batch(places.records, number)
  batch.refuse_closed()
  journal = Journal.open(batch)
  journal.sync()
  if journal.unfinished() is not none {
    _archive_lock = lock(places.archive)
    _ = open_recovered(places, batch)
  }

  batch.close(disposal.cancel(batch))
  write_record(batch).text
}

fn write_record(batch: Batch) -> Record {
  closing = batch.closing else panic("only a closed batch has a record")
  text = reports.record(batch, closing, Journal.open(batch).destructions())
  batch.save_record(text)
  Record { text, is_complete: closing.stayed.is_empty() }
}
