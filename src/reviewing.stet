// The report that `review` prints.
import io
import ./archive
import ./explanations { basis, disposal_text }
import ./layout { kept_section, not_found_section, section, title }
import ./schedule { Schedule }
import ./survey

// Gives every contract's disposal date, and then the reasons for those that look overdue.
pub fn report(schedule: Schedule, top: io.Folder) -> Text {
  // It only knows the day from the schedule, so it's the same on whichever day it's asked.
  claim never uses Clock

  var due = List<Text>(), staying = List<Text>(), absent = List<Text>()
  for at, disposal in schedule.disposal_dates() {
    contract = schedule.register.contracts[at]
    line = "{title(contract.id, contract.folder)}: {disposal_text(disposal)}"
    if not archive.may_have_folder(top, contract) {
      absent.push(line)
    } else if schedule.is_due(at) {
      due.push("{line} ({basis(schedule, at)})")
    } else {
      staying.push(if schedule.is_held(at) { "{line}, on hold" } else { line })
    }
  }

  "Review of {schedule.day}\n"
    + section("Due", due)
    + section("Staying", staying)
    + section("Not in the archive", absent)
    + kept_section(survey.kept_folders(schedule, top, _ => none))
    + not_found_section(survey.held_but_not_found(schedule, top))
}
