// Sets the schedule beside what's in the archive, and accounts for the folders that stay.
import io
import time { Date }
import ./archive
import ./display { quoted }
import ./explanations { basis, disposal_text, why_kept }
import ./schedule { Contract, Schedule }

// A folder that has to stay, and why. `contract` is none if the register doesn't list it.
pub data Kept { contract: Text?, folder: Text, reason: Text }

pub fn title(contract: Str, folder: Str) -> Text { "{quoted(contract)} in {quoted(folder)}" }

// Lists every folder that looks overdue and isn't going. For one that the register would let go,
// `obstacle` says what else keeps it, if anything does.
pub fn kept_folders(schedule: Schedule, top: io.Folder, obstacle: fn(Size) -> Text?) -> List<Kept> {
  // Each overdue-looking contract that the register keeps is listed, unless its folder isn't there.
  claim if succeeds {
    every at, contract in schedule.register.contracts {
      if schedule.reasons[at] is not none { is_accounted_for(contract, schedule.today, result) }
    }
  }

  var kept = List<Kept>()
  for at, contract in schedule.register.contracts {
    invariant every done in 0..at {
      if schedule.reasons[done] is not none {
        is_accounted_for(schedule.register.contracts[done], schedule.today, kept)
      }
    }

    if not contract.terms.looks_overdue(schedule.today) { continue }
    if not archive.has_folder(top, contract) { continue }
    reason = why_kept(schedule, at) else obstacle(at) else continue
    kept.push(Kept { contract: contract.id, folder: contract.folder, reason })
  }

  kept + archive.unregistered(top, schedule.register)
    .map(((folder, reason)) => { Kept { contract: none, folder, reason } })
}

spec fn is_accounted_for(contract: Contract, today: Date, kept: [Kept]) -> Bool {
  not contract.terms.looks_overdue(today)
    or archive.has_folder(contract: contract) returned false
    or any one in kept {
      one.contract == contract.id and one.folder == contract.folder
    }
}

// Lists the held contracts whose folders can't be found, in the order of contracts.csv. Their files
// may really be in a folder that's due, where the hold doesn't protect them.
pub fn held_but_not_found(schedule: Schedule, top: io.Folder) -> List<Kept> {
  // Every held contract is listed, whatever its dates, unless its folder has been seen.
  claim every at, contract in schedule.register.contracts {
    if schedule.register.is_held(at, schedule.today) { is_found_or_named(contract, result) }
  }

  contracts = schedule.register.contracts
  var lost = List<Size>()
  for at, contract in contracts {
    invariant every done in 0..at {
      if schedule.reasons[done] is some(:held(_)) {
        lost.has(done) or archive.can_find_folder(contract: contracts[done]) returned true
      }
    }

    is_held = schedule.reasons[at] is some(:held(_))
    if is_held and not archive.can_find_folder(top, contract) { lost.push(at) }
  }

  lost.sorted_by(at => contracts[at].order).map(at => {
    reason = why_kept(schedule, at) else panic("a hold is a reason")
    Kept { contract: contracts[at].id, folder: contracts[at].folder, reason }
  })
}

spec fn is_found_or_named(contract: Contract, named: [Kept]) -> Bool {
  archive.can_find_folder(contract: contract) returned true or any one in named {
    one.contract == contract.id and one.folder == contract.folder
  }
}

pub fn section(heading: Str, lines: [Text]) -> Text {
  var text = "\n{heading} ({lines.size.with_commas()}):\n"
  for line in lines { text.add("  {line}\n") }
  text
}

pub fn kept_section(kept: [Kept], heading: Str = "Kept, though they look overdue") -> Text {
  section(heading, kept.map(one => {
    name = if one.contract is some(id) { title(id, one.folder) } else { quoted(one.folder) }
    "{name}: {one.reason}"
  }))
}

// It's left out if it's empty, which also keeps the records of older batches as they were saved.
pub fn not_found_section(not_found: [Kept]) -> Text {
  if not_found.is_empty() { "" } else { kept_section(not_found, "On hold, but not found") }
}

// Gives every contract's disposal date, and then the reasons for those that look overdue.
pub fn review(schedule: Schedule, top: io.Folder) -> Text {
  // It only knows the day from the schedule, so it's the same on whichever day it's asked.
  claim never uses Clock

  var due = List<Text>(), staying = List<Text>(), absent = List<Text>()
  for at, disposal in schedule.disposal_dates() {
    contract = schedule.register.contracts[at]
    line = "{title(contract.id, contract.folder)}: {disposal_text(disposal)}"
    if not archive.has_folder(top, contract) {
      absent.push(line)
    } else if schedule.is_due(at) {
      due.push("{line} ({basis(schedule, at)})")
    } else {
      staying.push(if schedule.reasons[at] is some(:held(_)) { "{line}, on hold" } else { line })
    }
  }

  "Review of {schedule.today}\n"
    + section("Due", due)
    + section("Staying", staying)
    + section("Not in the archive", absent)
    + kept_section(kept_folders(schedule, top, _ => none))
    + not_found_section(held_but_not_found(schedule, top))
}
