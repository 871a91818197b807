// What each hold covers, and what has become of it.
import io
import ./archive
import ./display { quoted }
import ./history
import ./layout { section, title }
import ./schedule { Schedule }

// Each hold in force, by its name and in the order of holds.csv, with the positions of the
// contracts that it covers, in the order of contracts.csv.
pub fn covered(schedule: Schedule) -> Map<Text, List<Size>> {
  claim every name: Text { result.has(name) == is_in_force(schedule, name) }
  claim every name, positions in result {
    every at: Size { positions.has(at) == covers(schedule, name, at) }
  }

  var covered = Map<Text, List<Size>>()
  for hold in schedule.register.holds {
    invariant every _, positions in covered { positions.is_empty() }

    if hold.is_in_force(schedule.day) { covered[hold.id] = [] }
  }

  contracts = schedule.register.contracts
  names = hold_names_over_each(schedule)
  in_order = List.filled_by(contracts.size, at => at).sorted_by(at => contracts[at].order)
  prove every at: Size { in_order.has(at) == (at < contracts.size) }
  for step, at in in_order {
    invariant every name, positions in covered {
      every listed: Size {
        positions.has(listed) == (in_order[..step].has(listed) and covers(schedule, name, listed))
      }
    }

    add_to_each(edit covered, names[at], at)
  }

  covered
}

fn add_to_each(edit covered: Map<Text, List<Size>>, names: Set<Str>, at: Size) {
  claim every name: Text { covered.has(name) == (old covered).has(name) }
  claim every name, positions in covered {
    (old covered).get(name) is some(before)
      and positions == if names.has(name) { before + [at] } else { before }
  }

  for name in names {
    invariant every other: Text { covered.has(other) == (old covered).has(other) }
    invariant every other, positions in covered {
      (old covered).get(other) is some(before)
        and positions
          == if names.has(other) and not _rest.has(other) { before + [at] } else { before }
    }

    edit positions = covered.get(name) else panic("a hold that's on a contract is in force")
    positions.push(at)
  }
}

spec fn is_in_force(schedule: Schedule, name: Str) -> Bool {
  any hold in schedule.register.holds { hold.id == name and hold.is_in_force(schedule.day) }
}

// Whether a row in force with this name is on the contract, or on an agreement above it.
spec fn covers(schedule: Schedule, name: Str, at: Int) -> Bool {
  opaque
  at < schedule.register.contracts.size and any above in 0..schedule.register.contracts.size {
    schedule.register.family.is_within(at, above) and has_hold_named(schedule, name, above)
  }
}

spec fn has_hold_named(schedule: Schedule, name: Str, at: Int) -> Bool {
  opaque
  any hold in schedule.register.holds {
    hold.id == name and hold.is_in_force(schedule.day) and schedule.register.is_on(hold, at)
  }
}

// For each contract, finds the names of the holds that are on it or on an agreement above it.
fn hold_names_over_each(schedule: Schedule) -> List<Set<Str>> {
  claim result.size == schedule.register.contracts.size
  claim every at, names in result {
    every name: Text { names.has(name) == covers(schedule, name, at) }
  }

  var all = List<Set<Str>>()
  for at, parent in schedule.register.family.parents {
    invariant all.size == at and every done, names in all {
      every name: Text { names.has(name) == covers(schedule, name, done) }
    }

    var names = hold_names_on(schedule, at)
    if parent is some(above) { names.add_all(all[above]) }
    all.push(names)
  }

  all
}

fn hold_names_on(schedule: Schedule, at: Size) -> Set<Str> {
  require at < schedule.hold_rows.size
  claim every name: Text { result.has(name) == has_hold_named(schedule, name, at) }

  Set.of(schedule.hold_rows[at].map(row => schedule.register.holds[row].id[..]))
}

pub fn report(schedule: Schedule, top: io.Folder, records: Path) -> Text {
  var lines = Map<Size, Text>()
  for at, contract in schedule.register.contracts {
    if not schedule.is_held(at) { continue }
    state = if archive.is_folder_seen(top, contract) { "found" } else { "not found" }
    lines[at] = "{title(contract.id, contract.folder)}: {state}"
  }

  // A run saves its plan before it removes anything. So if the records are read last, a folder that
  // a run is destroying now can't look lost.
  notes = history.notes(records)
  for at, edit line in lines {
    if notes.get(schedule.register.contracts[at].id) is some(note) { line.add(note) }
  }

  holds = covered(schedule)
  var text = "Holds in force: {holds.size.with_commas()}\n"
  for name, positions in holds {
    listed = positions.map(at => Text(lines.get(at) else panic("a covered contract is held")))
    text.add(section("Hold {quoted(name)} covers", listed))
  }

  text
}
