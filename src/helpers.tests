// Helpers that several test files share.
import system { FakeDisk }
import time { Date }
import ./register
import ./sheet { Sheets }

pub fn day(text: Str) -> Date { Date.parse(text) else panic("not a date") }

// A register with these rows, in which the category "sales" is kept for seven years.
pub fn sheets(
  contracts: Str,
  amendments: Str = "",
  holds: Str = "",
  retention: Str = "",
) -> Sheets {
  Sheets {
    retention: "category,keep\nsales,7 years\n{retention}",
    contracts: "contract,folder,category,parent,starts,ends\n{contracts}",
    amendments: "contract,kind,signed,ends\n{amendments}",
    holds: "hold,contract,released,reason\n{holds}",
  }
}

// The same with all of the optional columns, and with "property" kept for 18 months.
pub fn wide_sheets(contracts: Str, holds: Str) -> Sheets {
  Sheets {
    ..sheets("", retention: "property,18 months\n"),
    contracts: "contract,folder,category,parent,starts,ends,counterparty\n{contracts}",
    holds: "hold,contract,released,reason,counterparty,category\n{holds}",
  }
}

// A disk that has these contracts in its register, and these files in its archive.
pub fn disk_with_register(contracts: Str, files: [Str]) -> FakeDisk {
  var disk = FakeDisk.new()
  given = sheets(contracts)
  disk.write_file("register/retention.csv", given.retention)
  disk.write_file("register/contracts.csv", given.contracts)
  disk.write_file("register/amendments.csv", given.amendments)
  disk.write_file("register/holds.csv", given.holds)
  for path in files { disk.write_file("archive/{path}", path) }
  disk
}

// What the register is refused for, or "" if it's read.
pub fn mistakes(given: Sheets) -> Text {
  _ = register.parse(given) catch e { return e.lines.join("\n") }
  ""
}
