// The titles and sections that the reports have in common.
import ./display { quoted }
import ./survey { Finding }

pub fn title(contract: Str, folder: Str) -> Text { "{quoted(contract)} in {quoted(folder)}" }

pub fn section(heading: Str, lines: [Text]) -> Text {
  var text = "\n{heading} ({lines.size.with_commas()}):\n"
  for line in lines { text.add("  {line}\n") }
  text
}

pub fn findings_section(heading: Str, findings: [Finding]) -> Text {
  section(heading, findings.map(one => {
    name = if one.contract is some(id) { title(id, one.folder) } else { quoted(one.folder) }
    "{name}: {one.reason}"
  }))
}

pub fn kept_section(kept: [Finding]) -> Text {
  findings_section("Kept, though they look overdue", kept)
}

// It's left out if it's empty, which also keeps the records of older batches as they were saved.
pub fn not_found_section(not_found: [Finding]) -> Text {
  if not_found.is_empty() { "" } else { findings_section("On hold, but not found", not_found) }
}
