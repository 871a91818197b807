// The register's files on disk, which people may edit at any time.
import file_details
import io
import system { FileTime }
import tasks
import ./failures { Mistakes }
import ./register
import ./schedule { Register }
import ./sheet { Sheet, Sheets }

// No disk's clock ticks more slowly than FAT's, so any edit that comes this long after the last one
// changes the file's times. The wait also lets a save that's under way finish.
const quiet_time = 2s
const max_waits = 30

// Where Linux can't tell whether a file is open for writing, a save may just have paused.
const blind_quiet_time = 20s

// What changes when a file is edited or replaced.
data Stamp { device: Int, inode: Int, size: Int, modified: FileTime, changed: FileTime }

// Tells whether the register's files are still the ones that were read.
pub type Version { stamps: List<Stamp?> }

fn path_of(folder: Path, sheet: Sheet) -> Path { "{folder}/{sheet.file_name}" }

fn read_sheets(folder: Path) -> Sheets {
  Sheets {
    retention: io.read_text(path_of(folder, :retention)),
    contracts: io.read_text(path_of(folder, :contracts)),
    amendments: io.read_text(path_of(folder, :amendments)),
    holds: io.read_text(path_of(folder, :holds)),
  }
}

// Reads the register as it is, for a command that removes nothing.
pub fn read(folder: Path) -> Register { register.parse(read_sheets(folder)) }

// This opens the file, since on NFS a stat by name may be answered from a stale cache.
fn stamp(folder: Path, sheet: Sheet) -> Stamp? {
  path = path_of(folder, sheet)
  file = file_details.open_regular_file(path) catch io.Error { reason: :missing, .. } {
    return none
  }

  now = file_details.metadata_of(file)
  Stamp {
    device: now.device,
    inode: now.inode,
    size: now.size,
    modified: now.modified,
    changed: now.changed,
  }
}

fn version_of(folder: Path) -> Version {
  // None of the four files is left out.
  claim if succeeds {
    result.stamps.size == Sheet.all.size and every sheet: Sheet {
      any stamp(_, stamped) returned now { stamped == sheet and result.stamps[Int(sheet)] == now }
    }
  }

  Version { stamps: Sheet.all.map(sheet => stamp(folder, sheet)) }
}

pub fn Version.is_current(self, folder: Path) -> Bool {
  claim if succeeds { last version_of(_) returned now and result == (now == self) }

  self == version_of(folder)
}

// Returns none if Linux can't tell, as for another user's file.
fn is_open_for_writing(folder: Path, sheet: Sheet) -> Bool? {
  if io.is_open_for_writing(path_of(folder, sheet)) is some(is_open) { return is_open }

  // There's no answer for a link, but there may be one for the file that it leads to.
  target = file_details.resolve_inside(folder, sheet.file_name, :follow) catch e {
    if e.reason is not :missing { fail e }
    return false
  }

  io.is_open_for_writing(target)
}

// Reads the register once nobody is changing it. A half-written list of holds may look like a whole
// one that's shorter, so it mustn't be acted on.
pub fn read_settled(folder: Path) -> (Register, Version) {
  // The version that's returned was found to be current after the files were last read.
  claim if succeeds {
    last Version.is_current(version, _) returned true and version == result.1
  }

  claim before register.parse(sheets) {
    last read_sheets(_) returned sheets
      and after read_sheets(_) returned _ { Version.is_current called }
  }

  claim if succeeds {
    last register.parse(_) returned parsed and parsed == result.0
  }

  var previous: Version? = none, unchanged_for = 0s
  for _ in 0..max_waits {
    version = version_of(folder)
    if previous != version { (previous, unchanged_for) = (version, 0s) }
    if tasks.sleep(quiet_time) is not :woke { fail io.error(folder, :canceled) }
    unchanged_for += quiet_time
    are_open = Sheet.all.map(sheet => is_open_for_writing(folder, sheet))
    if are_open.has(true) { continue }
    if are_open.has(none) and unchanged_for < blind_quiet_time { continue }
    if not version.is_current(folder) { continue }
    sheets = read_sheets(folder)
    if version.is_current(folder) { return (register.parse(sheets), version) }
  }

  fail Mistakes { lines: ["a program has kept changing it, or has it open for writing"] }
}
