// The titles and sections that the reports have in common.
import ./display { quoted }
import ./survey { Kept }

pub fn title(contract: Str, folder: Str) -> Text { "{quoted(contract)} in {quoted(folder)}" }

pub fn section(heading: Str, lines: [Text]) -> Text {
  var text = "\n{heading} ({lines.size.with_commas()}):\n"
  for line in lines { text.add("  {line}\n") }
  text
}

pub fn kept_section(kept: [Kept], heading: Str = "Kept, though they look overdue") -> Text {
  section(heading, kept.map(one => {
    name = if one.contract is some(id) { title(id, one.folder) } else { quoted(one.folder) }
    "{name}: {one.reason}"
  }))
}

// It's left out if it's empty, which also keeps the records of older batches as they were saved.
pub fn not_found_section(not_found: [Kept]) -> Text {
  if not_found.is_empty() { "" } else { kept_section(not_found, "On hold, but not found") }
}
