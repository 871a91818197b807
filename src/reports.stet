// A batch as people read it.
import ./display { quoted }
import ./inventory { Entry }
import ./journal { Destruction, Plan }
import ./layout { findings_section, kept_section, not_found_section, section, title }
import ./records { Batch, Closing, Signature }

fn signature_text(signature: Signature) -> Text { "{signature.at} (user {signature.user})" }

fn totals(entries: [Entry]) -> Text {
  files = entries.count(entry => entry.content is not :folder)
  bytes = entries.sum(entry => if entry.content is :file(file) { file.size } else { 0 })
  "{files.with_noun("file", "files")}, {bytes.with_noun("byte", "bytes")}"
}

fn entry_lines(entries: [Entry]) -> Text {
  var text = ""
  for entry in entries {
    text.add("\n    {quoted(entry.path)}: ")
    text.add(match entry.content {
      :folder => "folder"
      :file(file) => "{file.size.with_noun("byte", "bytes")}, SHA-256 {file.sha256}"
      :link(target) => "link to {quoted(target)}"
    })

    if entry.has_other_links { text.add(", has other hard links") }
  }

  text
}

fn heading(batch: Batch) -> Text {
  approval = match batch.approval {
    some(given) => "{signature_text(given.signature)}, by {quoted(given.by)}"
    none => "no"
  }

  as_of = if batch.proposal.as_of is some(day) { "\nAs of:    {day}" } else { "" }
  """
    Archive:  {quoted(batch.proposal.archive)}
    Register: {quoted(batch.proposal.register)}
    Proposed: {signature_text(batch.proposal.signature)}, SHA-256 {batch.fingerprint}{as_of}
    Approved: {approval}

    """
}

pub fn proposal(batch: Batch, lists_files: Bool) -> Text {
  lines = batch.proposal.items.map(item => {
    files = if lists_files { entry_lines(item.entries) } else { "" }
    "{title(item.contract, item.folder)}: {totals(item.entries)} ({item.basis}){files}"
  })

  state = if batch.approval is none { "waiting for approval" } else { "approved" }
  "Batch {batch.number()} is {state}.\n"
    + heading(batch)
    + section("To destroy", lines)
    + kept_section(batch.proposal.kept)
    + not_found_section(batch.proposal.not_found)
}

fn destruction_line(destruction: Destruction) -> Text {
  item = destruction.item
  extent = if destruction.is_whole() { "" } else { "IN PART, " }
  when = if destruction.was_interrupted {
    "begun at {signature_text(destruction.started)}, interrupted, and found gone at {destruction.finished.at}"
  } else {
    "at {signature_text(destruction.finished)}"
  }

  "{title(item.contract, item.folder)}: {extent}{totals(item.entries)}, {when} ({item.basis})"
    + entry_lines(item.entries)
}

fn destroyed_section(destructions: [Destruction]) -> Text {
  section(
    "Destroyed",
    destructions.filter(one => not one.item.entries.is_empty()).map(destruction_line),
  )
}

pub fn progress(batch: Batch, destructions: [Destruction], unfinished: Plan?) -> Text {
  var under_way = List<Text>()
  if unfinished is some(plan) { under_way.push(title(plan.item.contract, plan.item.folder)) }
  "Batch {batch.number()} has begun. If it isn't running now, run it again or cancel it.\n"
    + heading(batch)
    + destroyed_section(destructions)
    + section("Begun, and perhaps partly destroyed", under_way)
    + not_found_section(batch.proposal.not_found)
}

// Saved records are compared with this text, so a new wording has to keep the old for old batches.
pub fn record(batch: Batch, closing: Closing, destructions: [Destruction]) -> Text {
  "Disposal record of batch {batch.number()}\n"
    + heading(batch)
    + "{if closing.was_canceled { "Canceled:" } else { "Closed:  " }} {signature_text(closing.signature)}\n"
    + destroyed_section(destructions)
    + findings_section("In the batch, but not destroyed", closing.stayed)
    + kept_section(closing.kept)
    + not_found_section(closing.not_found)
}
