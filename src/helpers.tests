// Helpers that several test files share.
import time { Date }

pub fn day(text: Str) -> Date { Date.parse(text) else panic("not a date") }
