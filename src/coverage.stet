// What each hold covers, and what has become of it.
import io
import ./archive
import ./display { quoted }
import ./history
import ./schedule { Schedule }
import ./survey { section, title }

// Each hold in force, by its name and in the order of holds.csv, with the positions of the
// contracts that it covers, in the order of contracts.csv.
pub fn covered(schedule: Schedule) -> Map<Text, List<Size>> {
  var covered = Map<Text, List<Size>>()
  for hold in schedule.register.holds {
    if hold.is_in_force(schedule.today) { covered[hold.id] = [] }
  }

  contracts = schedule.register.contracts
  names = holds_over_each(schedule)
  for at in List.filled_by(contracts.size, at => at).sorted_by(at => contracts[at].order) {
    for name in names[at] { covered.get_or_insert(name, []).push(at) }
  }

  covered
}

// For each contract, finds the names of the holds that are on it or on an agreement above it.
fn holds_over_each(schedule: Schedule) -> List<Set<Str>> {
  var all = List<Set<Str>>()
  for at, parent in schedule.register.family.parents {
    var names = if parent is some(above) { copy all[above] } else { Set<Str>() }
    for row in schedule.holds_on[at] { names.add(schedule.register.holds[row].id) }
    all.push(names)
  }

  all
}

pub fn report(schedule: Schedule, top: io.Folder, records: Path) -> Text {
  var lines = Map<Size, Text>()
  for at, contract in schedule.register.contracts {
    if schedule.reasons[at] is not some(:held(_)) { continue }
    state = if archive.can_find_folder(top, contract) { "found" } else { "not found" }
    lines[at] = "{title(contract.id, contract.folder)}: {state}"
  }

  // A run saves its plan before it removes anything. So if the records are read last, a folder that
  // a run is destroying now can't look lost.
  notes = history.notes(records)
  for at, edit line in lines {
    if notes.get(schedule.register.contracts[at].id) is some(note) { line.add(note) }
  }

  holds = covered(schedule)
  var text = "Holds in force: {holds.size.with_commas()}\n"
  for name, positions in holds {
    listed = positions.map(at => Text(lines.get(at) else panic("a covered contract is held")))
    text.add(section("Hold {quoted(name)} covers", listed))
  }

  text
}
