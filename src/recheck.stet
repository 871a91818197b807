// Asks the register again whether a folder may go. It's cheap enough to ask before every file.
import io
import time { Date }
import ./archive
import ./display { quoted }
import ./explanations { why_kept }
import ./register_folder { Version }
import ./schedule { Schedule }

pub type Recheck {
  folder: Path,
  version: Version,
  pub readonly schedule: Schedule,
  positions: Map<Text, Size>,
  children: List<List<Size>>,
  childless: Size? = none,  // the last contract that was found to have no folder left under it
}

pub fn Recheck.new(folder: Path, top: io.Folder, today: Date) -> Recheck {
  claim if succeeds {
    result.schedule.day == today and identical(result.folder, folder)
  }

  // Its schedule and its version are from one reading of the register, which had no linked folder.
  claim if succeeds {
    last register_folder.read_settled(from) returned reading
      and identical(from, folder)
      and result.schedule.register == reading.0
      and result.version == reading.1
  }

  claim if succeeds {
    last archive.refuse_links(_, checked) returned _ and checked == result.schedule.register
  }

  (register, version) = take register_folder.read_settled(folder)
  archive.refuse_links(top, register)
  var positions = Map<Text, Size>(), children = List.filled(register.contracts.size, List<Size>())
  for at, contract in register.contracts {
    positions[contract.id] = at
    if register.family.parents[at] is some(parent) { children[parent].push(at) }
  }

  Recheck { folder, version, schedule: Schedule.new(register, today), positions, children }
}

pub fn Recheck.position(self, contract: Str) -> Size? { @positions.get(contract) }

// Returns why this contract's folder has to stay, or none if it may go now.
pub fn Recheck.objection(edit self, top: io.Folder, contract: Str, folder: Str) -> Text? {
  // It's only cleared if it's due, by a register that's still the current one.
  claim if succeeds and result is none {
    any at, listed in @schedule.register.contracts {
      listed.id == contract and listed.folder == folder and @schedule.reasons[at] is none
    }
  }

  claim if succeeds {
    last Version.is_current(version, asked) returned true
      and version == @version
      and identical(asked, @folder)
  }

  // However often it's read again, it's the same register on the same day.
  claim @schedule.day == old @schedule.day and identical(@folder, old @folder)

  // A new version always comes with its own schedule.
  claim (@version == old @version and @schedule == old @schedule)
    or any Recheck.new(_, _, _) returned fresh {
      @version == fresh.version and @schedule == fresh.schedule
    }

  // The files are looked at last, so that no slow work comes between that and the removal.
  loop {
    answer = @objection_as_read(top, contract, folder)
    if @version.is_current(@folder) { return answer }
    self = Recheck.new(@folder, top, @schedule.day)
  }
}

fn Recheck.objection_as_read(edit self, top: io.Folder, contract: Str, folder: Str) -> Text? {
  at = @position(contract) else return "it's no longer in the register"
  listed = @schedule.register.contracts[at]
  if listed.id != contract { panic("a position leads to its own contract") }
  if listed.folder != folder { return "the register now has it in {quoted(listed.folder)}" }
  if why_kept(@schedule, at) is some(reason) { return reason }
  if @childless != at and @remaining_under(top, at) is some(under) {
    return "{quoted(under)} is under it, and its folder is still there"
  }

  @childless = at
  none
}

// A contract that's due may still stay, as when it wasn't approved or its folder has changed.
fn Recheck.remaining_under(self, top: io.Folder, at: Size) -> Text? {
  var pending = copy @children[at]
  while pending.pop() is some(under) {
    contract = @schedule.register.contracts[under]
    if archive.may_have_folder(top, contract) { return contract.id }
    pending.extend(@children[under])
  }

  none
}
