// Helpers that several test files share.
import time { Date }
import ./register { Sheets }

pub fn day(text: Str) -> Date { Date.parse(text) else panic("not a date") }

// A register with these rows, in which the category "sales" is kept for seven years.
pub fn sheets(
  contracts: Str,
  amendments: Str = "",
  holds: Str = "",
  retention: Str = "",
) -> Sheets {
  Sheets {
    retention: "category,keep\nsales,7 years\n{retention}",
    contracts: "contract,folder,category,parent,starts,ends\n{contracts}",
    amendments: "contract,kind,signed,ends\n{amendments}",
    holds: "hold,contract,released,reason\n{holds}",
  }
}
