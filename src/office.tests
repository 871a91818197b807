// A simulated machine with a register and an archive, for the tests that run `main`.
import io
import server/scenarios { main_host, move_clock, read_file, run_command, write_file }
import ./helpers { day, sheets, wide_sheets }
import ./main
import ./sheet { Sheets }

// Installs the program on a new machine, with these environment variables, and runs the scene.
pub fn with_tool(settings: [Str] = [], scene: fn()) {
  scenarios.run(main.main, autostart: false, settings: settings, scene)
}

// Works on that machine's disk, as another program would. The work has to succeed.
pub fn on_disk<T>(work: fn() -> T fails io.Error) -> T {
  main_host().run_function(() => work() catch e { panic("{e}") })
}

// Sets the date to 2027-01-07, and writes a register with these rows.
pub fn set_up(contracts: Str, amendments: Str = "", holds: Str = "") {
  set_up_sheets(sheets(contracts, amendments, holds))
}

// Here a contract's row ends with its counterparty, and a hold's with a counterparty and a
// category.
pub fn set_up_wide(contracts: Str, holds: Str = "") { set_up_sheets(wide_sheets(contracts, holds)) }

fn set_up_sheets(given: Sheets) {
  set_date("2027-01-07")
  write_file("register/retention.csv", given.retention)
  write_file("register/contracts.csv", given.contracts)
  write_file("register/amendments.csv", given.amendments)
  write_file("register/holds.csv", given.holds)
}

pub fn set_date(date: Str) { move_clock(day(date).start_of_day() + 9h - Clock.now()) }

// Each zone, and how far its clocks are ahead of UTC in January.
pub fn each_zone() -> (Str, Duration) {
  each(("UTC", 0h), ("EST5EDT,M3.2.0,M11.1.0", -5h), ("IST-5:30", 5h + 30m), ("LINT-14", 14h))
}

pub fn set_local_time(ahead: Duration, date: Str, time_of_day: Duration) {
  move_clock(day(date).start_of_day() + time_of_day - ahead - Clock.now())
}

// Each file's contents are its own path.
pub fn add_files(paths: [Str]) {
  for path in paths { write_file("archive/{path}", path) }
}

// Runs a command that has to succeed, and returns what it printed.
pub fn output_of(arguments: Str) -> Text {
  result = run_command(arguments)
  expect (result.exit_code, result.stderr) == (0, "")
  result.stdout
}

// Runs a command that has to be refused, and returns its message.
pub fn refusal_of(arguments: Str) -> Text {
  result = run_command(arguments)
  expect (result.exit_code, result.stdout) == (2, "")
  result.stderr
}

pub fn add_row(file_name: Str, row: Str) {
  path = "register/{file_name}"
  write_file(path, ((read_file(path) else panic("the register is set up")).bytes) + "\n{row}\n")
}

pub fn has_file(path: Str) -> Bool { read_file("archive/{path}") is not none }

pub fn approve_batch() {
  _ = output_of("propose")
  _ = output_of("approve 1 --by Ann")
}

// A master agreement with an order inside its folder, and an unrelated lease. All three are due.
pub fn with_approved_batch(scene: fn()) {
  with_tool(() => {
    set_up("""
      MSA,msa,sales,,,2010-01-31
      ORDER,msa/order,sales,MSA,,2011-01-31
      LEASE,lease,sales,,,2012-01-31
      """)
    add_files(["msa/1", "msa/order/1", "lease/1"])
    approve_batch()
    scene()
  })
}

// Returns the paths that a disposal record calls destroyed.
pub fn destroyed_in(record: Str) -> List<Text> {
  record.lines()
    .filter_map(line => Text(line.strip_prefix(`    "`)?.cut('"').0 else return none))
    .sorted()
}
