// Sets the schedule beside what's in the archive, and finds the folders that need explaining.
import io
import time { Date }
import ./archive
import ./explanations { why_kept }
import ./schedule { Contract, Schedule }

// A folder that a report names, and why it's kept or held. A held one may not have been found.
// `contract` is none if the register doesn't list the folder.
pub data Finding { contract: Text?, folder: Text, reason: Text }

// Lists every folder that looks overdue and isn't going. For one that the register would let go,
// `obstacle` says what else keeps it, if anything does.
pub fn kept_folders(
  schedule: Schedule,
  top: io.Folder,
  obstacle: fn(Size) -> Text?,
) -> List<Finding> {
  // Each overdue-looking contract that the register keeps is listed, unless its folder isn't there.
  claim if succeeds {
    every at, contract in schedule.register.contracts {
      if schedule.reasons[at] is not none { is_accounted_for(contract, schedule.day, result) }
    }
  }

  var kept = List<Finding>()
  for at, contract in schedule.register.contracts {
    invariant every done in 0..at {
      if schedule.reasons[done] is not none {
        is_accounted_for(schedule.register.contracts[done], schedule.day, kept)
      }
    }

    if not contract.terms.looks_overdue(schedule.day) { continue }
    if not archive.may_have_folder(top, contract) { continue }
    reason = why_kept(schedule, at) else obstacle(at) else continue
    kept.push(Finding { contract: contract.id, folder: contract.folder, reason })
  }

  kept + archive.unregistered(top, schedule.register)
    .map(((folder, reason)) => { Finding { contract: none, folder, reason } })
}

spec fn is_accounted_for(contract: Contract, day: Date, kept: [Finding]) -> Bool {
  not contract.terms.looks_overdue(day)
    or archive.may_have_folder(contract: contract) returned false
    or any one in kept {
      one.contract == contract.id and one.folder == contract.folder
    }
}

// Lists the held contracts whose folders can't be found, in the order of contracts.csv. Their files
// may really be in a folder that's due, where the hold doesn't protect them.
pub fn held_but_not_found(schedule: Schedule, top: io.Folder) -> List<Finding> {
  // Every held contract is listed, whatever its dates, unless its folder has been seen.
  claim every at, contract in schedule.register.contracts {
    if schedule.register.is_held(at, schedule.day) { is_found_or_named(contract, result) }
  }

  contracts = schedule.register.contracts
  var lost = List<Size>()
  for at, contract in contracts {
    invariant every done in 0..at {
      if schedule.is_held(done) {
        lost.has(done) or archive.is_folder_seen(contract: contracts[done]) returned true
      }
    }

    if schedule.is_held(at) and not archive.is_folder_seen(top, contract) { lost.push(at) }
  }

  lost.sorted_by(at => contracts[at].order).map(at => {
    reason = why_kept(schedule, at) else panic("a hold is a reason")
    Finding { contract: contracts[at].id, folder: contracts[at].folder, reason }
  })
}

spec fn is_found_or_named(contract: Contract, named: [Finding]) -> Bool {
  archive.is_folder_seen(contract: contract) returned true or any one in named {
    one.contract == contract.id and one.folder == contract.folder
  }
}
