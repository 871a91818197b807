// Compares whole runs on generated registers with a plain model of SPEC.md's rules.
import file_details
import io
import server/scenarios { run_command }
import ./office {
  add_files, add_row, destroyed_in, has_file, on_disk, output_of, refusal_of, set_date, set_up_wide,
  with_tool,
}

// What the register says about a contract. `is_over` says whether its own period has ended.
table Case     | ends: Str    | amendment: Str                    | is_over: Bool | looks_overdue: Bool {
  expired      | "2010-01-01" | ""                                | true          | true
  due_today    | "2020-01-06" | ""                                | true          | true
  due_tomorrow | "2020-01-07" | ""                                | false         | false
  cut_short    | "2040-01-01" | "amendment,2011-01-01,2012-01-01" | true          | true
  renewed      | "2010-01-01" | "renewal,2009-01-01,2025-01-01"   | false         | true
  undated      | ""           | ""                                | false         | true
  contradicted | "2012-01-01" | "renewal,2009-01-01,2010-01-01"   | false         | true
  ends_in_1971 | "1971-01-01" | ""                                | true          | true
  ends_in_1970 | "1970-12-31" | ""                                | false         | true
  extends_1900 | "1900-01-01" | "renewal,2009-01-01,2010-01-01"   | false         | true
  signed_1970  | "2040-01-01" | "amendment,1970-01-01,2012-01-01" | false         | true
  signed_later | "2040-01-01" | "amendment,2027-02-01,2027-03-01" | false         | true
}

type Hold =
  | no_hold
  | released
  | released_later
  | before_proposal
  | after_approval
  | released_by_placeholder

type Category = sales | services

// The counterparty in a contract's row, and in a second row that's added after approval.
table Party        | written: Str    | added: Str? {
  blank            | ""              | none
  acme             | "ACME Ltd"      | none
  beta             | "Beta"          | none
  joint            | "Beta and Acme" | none
  gamma            | "Gamma"         | none
  gamma_then_acme  | "Gamma"         | "Acme"
  gamma_then_blank | "Gamma"         | ""
}

table Wanted | cell: Str | is_in: [Party] {
  anyone     | ""        | []
  acme       | "acme"    | [:acme, :joint, :gamma_then_acme]
  acme_ltd   | "Acme L"  | [:acme]
  beta       | "BETA"    | [:beta, :joint]
}

// A row of holds.csv that has a counterparty, a category or both.
data Wide { name: Name, hold: Hold, wanted: Wanted, category: Category? }
type Name = first | second
type WideDraws = List<Wide> where it.size <= 4

// `parent` picks an earlier contract. Only a low `rarity` lets `case` and `hold` count, since
// otherwise hardly any parent would be due.
data Drawn { case: Case, hold: Hold, parent: u8?, rarity: u8, party: Party, category: Category }
type Draws = List<Drawn> where it.size <= 8
data Modeled { case: Case, hold: Hold, parent: Int?, party: Party, category: Category }

fn contracts_of(draws: Draws) -> List<Modeled> {
  List.filled_by(draws.size, at => Modeled {
    case: if draws[at].rarity % 2 == 0 { draws[at].case } else { :expired },
    hold: if draws[at].rarity % 3 == 0 { draws[at].hold } else { :no_hold },
    parent: if at > 0 and draws[at].parent is some(pick) { Int(pick) % at } else { none },
    party: draws[at].party,
    category: draws[at].category,
  })
}

// A row with neither a counterparty nor a category is a mistake, so it's given a category.
fn rows_of(draws: WideDraws) -> List<Wide> {
  draws.map(row => if row.wanted is :anyone {
    Wide { ..row, category: row.category else :sales }
  } else {
    row
  })
}

fn Hold.is_in_force(self) -> Bool {
  self is :released_later | :before_proposal | :after_approval | :released_by_placeholder
}

fn party_of(contracts: [Modeled], at: Int) -> Party {
  if contracts[at].party is :blank and contracts[at].parent is some(parent) {
    return party_of(contracts, parent)
  }

  contracts[at].party
}

fn Wide.covers(self, contracts: [Modeled], at: Int) -> Bool {
  party = party_of(contracts, at)
  is_match = (@category is none or @category == contracts[at].category)
    and (@wanted is :anyone or party is :blank or @wanted.is_in.has(party))
  (is_match and @hold.is_in_force())
    or (contracts[at].parent is some(parent) and @covers(contracts, parent))
}

fn is_held(contracts: [Modeled], at: Int) -> Bool {
  contracts[at].hold.is_in_force()
    or (contracts[at].parent is some(parent) and is_held(contracts, parent))
}

fn must_stay(contracts: [Modeled], wide: [Wide], at: Int) -> Bool {
  if wide.any(row => row.covers(contracts, at)) { return true }
  if is_held(contracts, at) or not contracts[at].case.is_over { return true }
  for child, contract in contracts {
    if contract.parent == at and must_stay(contracts, wide, child) { return true }
  }

  false
}

fn add_contract(at: Int, contract: Modeled, counterparty: Str) {
  parent = if contract.parent is some(above) { "C{above}" } else { "" }
  add_row(
    "contracts.csv",
    "C{at},c{at}/own,{contract.category.name},{parent},,{contract.case.ends},{counterparty}",
  )
}

// Adds the rows that are written before the proposal, or those that come after the approval.
fn add_holds(contracts: [Modeled], wide: [Wide], is_late: Bool) {
  for at, contract in contracts {
    if release_cell(contract.hold, is_late) is some(released) {
      add_row("holds.csv", "H,C{at},{released},,,")
    }
  }

  for row in wide {
    released = release_cell(row.hold, is_late) else continue
    add_row(
      "holds.csv",
      "{row.name.name},,{released},,{row.wanted.cell},{row.category?.name else ""}",
    )
  }
}

table release_cell(hold: Hold, is_late: Bool) -> Str? {
  :released                | false => "2027-01-06"
  :released_later          | false => "2027-06-30"
  :before_proposal         | false => ""
  :released_by_placeholder | false => "1970-01-01"
  :after_approval          | true  => ""
  _                        | _     => none
}

fn write_register(contracts: [Modeled], wide: [Wide] = []) {
  // So that there's always a batch, and every counterparty is a known one.
  set_up_wide(
    "SPARE,spare,property,,,2010-01-01,Spare\nKNOWN,known,property,,,2090-01-01,Acme L Beta"
  )
  add_row("retention.csv", "services,7 years")
  add_files(["spare/1"])
  for at, contract in reverse contracts {
    add_contract(at, contract, contract.party.written)
    if contract.case.amendment != "" {
      add_row("amendments.csv", "C{at},{contract.case.amendment}")
    }

    add_files(["c{at}/own/1"])
  }

  add_holds(contracts, wide, is_late: false)
}

fn add_late_rows(contracts: [Modeled], wide: [Wide] = []) {
  add_holds(contracts, wide, is_late: true)
  for at, contract in contracts {
    if contract.party.added is some(counterparty) { add_contract(at, contract, counterparty) }
  }
}

// With `is_ahead`, the batch is proposed years before its day, and a run is tried on the eve too.
fn expect_exact_run(contracts: [Modeled], wide: [Wide], is_ahead: Bool = false) {
  with_tool(() => {
    write_register(contracts, wide)
    if is_ahead { set_date("2016-01-01") }
    _ = output_of(if is_ahead { "propose --on 2027-01-07" } else { "propose" })
    _ = output_of("approve 1 --by Ann")
    add_late_rows(contracts, wide)
    if is_ahead {
      set_date("2027-01-06")
      expect refusal_of("run 1").contains("2027-01-07") and has_file("spare/1")
      for at in 0..contracts.size { expect has_file("c{at}/own/1") }
      set_date("2027-01-07")
    }

    record = run_command("run 1").stdout
    explanations =
      record.cut_text("In the batch, but not destroyed").1 else panic("a record has that")
    var destroyed: List<Text> = ["spare", "spare/1"]
    for at, contract in contracts {
      stays = must_stay(contracts, wide, at)
      expect has_file("c{at}/own/1") == stays
      expect explanations.count("\"C{at}\" in ")
        == if stays and contract.case.looks_overdue { 1 } else { 0 }
      if not stays { destroyed.extend(["c{at}/own", "c{at}/own/1"]) }
    }

    expect destroyed_in(record) == destroyed.sorted()
  })
}

test "exactly the right folders go, and each overdue-looking one that stays is explained" (
  draws: Draws,
) with scenarios {
  expect_exact_run(contracts_of(draws), [])
}

test "that stays so with holds on counterparties and categories" (draws: Draws, wide: WideDraws)
    with scenarios {
  expect_exact_run(contracts_of(draws), rows_of(wide))
}

test "a batch for a later day takes nothing before that day, and then just what may go" (
  draws: Draws,
  wide: WideDraws,
) with scenarios {
  expect_exact_run(contracts_of(draws), rows_of(wide), is_ahead: true)
}

// What has become of a contract's folder.
table Whereabouts                 | is_found: Bool {
  in_place                        | true
  locked                          | true
  missing                         | false
  missing_with_its_holder         | false
  replaced_by_a_file              | false
  behind_a_file                   | false
  behind_a_locked_folder          | false
  behind_a_folder_that_only_lists | false
}

fn arrange(at: Int, whereabouts: Whereabouts) {
  holder: Path = "archive/c{at}"
  folder: Path = "{holder}/own"
  match whereabouts {
    :in_place => {}
    :locked => file_details.chmod(folder, 0)
    :missing => io.remove_tree(folder)
    :missing_with_its_holder => io.remove_tree(holder)
    :replaced_by_a_file => replace_by_file(folder)
    :behind_a_file => replace_by_file(holder)
    :behind_a_locked_folder => file_details.chmod(holder, 0)
    :behind_a_folder_that_only_lists => file_details.chmod(holder, 0o444)
  }
}

fn arrange_all(places: [Whereabouts]) {
  on_disk(() => {
    for at, place in places { arrange(at, place) }
  })
}

fn replace_by_file(path: Path) {
  io.remove_tree(path)
  io.save(path, "")
}

// Finds the nearest hold in force, on the contract or above it.
fn nearest_hold(contracts: [Modeled], at: Int, is_approved: Bool) -> Int? {
  hold = contracts[at].hold
  if hold is :released_later | :before_proposal | :released_by_placeholder { return at }
  if hold is :after_approval and is_approved { return at }
  nearest_hold(contracts, try contracts[at].parent, is_approved)
}

// What follows the heading of the last section. contracts.csv lists the contracts in reverse.
fn warning(contracts: [Modeled], places: [Whereabouts], is_approved: Bool) -> Text? {
  var lines = List<Text>()
  for at, place in reverse places {
    held = nearest_hold(contracts, at, is_approved) else continue
    source = if held == at { "" } else { " on the agreement \"C{held}\" above it" }
    if not place.is_found {
      lines.push("  \"C{at}\" in \"c{at}/own\": it's under hold \"H\"{source}\n")
    }
  }

  if lines.is_empty() { none } else { " ({lines.size}):\n{lines.join("")}" }
}

fn warning_from(command: Str) -> Text? {
  result = run_command(command)
  expect result.stderr == ""
  Text(try result.stdout.cut_text("\n\nOn hold, but not found").1)
}

test "exactly the held folders that can't be found are named, at every step" (
  draws: Draws,
  drawn_places: [Whereabouts; 8],
  is_canceled: Bool,
) with scenarios {
  (contracts, places) = (contracts_of(draws), drawn_places[..draws.size])
  with_tool(() => {
    write_register(contracts)
    arrange_all(places)
    proposed = warning(contracts, places, is_approved: false)
    for command in ["review", "propose", "approve 1 --by Ann"] {
      expect warning_from(command) == proposed
    }

    add_late_rows(contracts)
    expect warning_from("show 1") == proposed
    recorded = if is_canceled { proposed } else { warning(contracts, places, is_approved: true) }
    expect warning_from(if is_canceled { "cancel 1" } else { "run 1" }) == recorded
    expect warning_from("show 1") == recorded
  })
}

// Today, and both sides of each day on which a Case or a Hold turns.
const later_days: [Str] = [
  "2027-01-07", "2027-01-08", "2027-01-31", "2027-02-01", "2027-06-30", "2027-07-01", "2032-01-01",
  "2032-01-02", "2034-03-01", "2034-03-02", "2091-01-07",
]

// Everything that follows a batch's heading, with each file.
fn contents_of(batch: Int) -> Text {
  output_of("show {batch}").cut_text("\n\n").1 else panic("a batch has sections")
}

test "`--on` gives the review and the batch that waiting for that day would" (
  draws: Draws,
  wide: WideDraws,
  drawn_places: [Whereabouts?; 8],
  pick: u8,
) with scenarios {
  date = later_days[Int(pick) % later_days.size]
  with_tool(() => {
    write_register(contracts_of(draws), rows_of(wide))
    arrange_all(drawn_places[..draws.size].map(place => place else :in_place))
    review = output_of("review --on {date}")
    _ = output_of("propose --on {date}")

    set_date(date)
    _ = output_of("propose")
    expect review == output_of("review") and contents_of(1) == contents_of(2)
  })
}

fn Hold.begins(self, is_late: Bool) -> Bool {
  @is_in_force() and (self is :after_approval) == is_late
}

// The names of the holds in force, in the order in which `add_holds` writes them.
fn names_in_force(contracts: [Modeled], wide: [Wide]) -> List<Text> {
  var names = List<Text>()
  for is_late in [false, true] {
    if contracts.any(contract => contract.hold.begins(is_late)) { names.push_unique("H") }
    for row in wide {
      if row.hold.begins(is_late) { names.push_unique(row.name.name) }
    }
  }

  names
}

fn holds_report(contracts: [Modeled], wide: [Wide], places: [Whereabouts]) -> Text {
  names = names_in_force(contracts, wide)
  var report = "Holds in force: {names.size}\n"
  for name in names {
    rows = wide.filter(row => row.name.name == name and row.hold.is_in_force())
    var lines = List<Text>()
    if rows.any(row => row.category is none) {
      lines.push(`  "KNOWN" in "known": not found` + "\n")
    }

    for at, place in reverse places {
      if (name == "H" and is_held(contracts, at)) or rows.any(row => row.covers(contracts, at)) {
        lines.push(
          "  \"C{at}\" in \"c{at}/own\": {if place.is_found { "" } else { "not " }}found\n"
        )
      }
    }

    report.add("\nHold \"{name}\" covers ({lines.size}):\n{lines.join("")}")
  }

  report
}

test "`holds` lists exactly the contracts that each hold covers" (
  draws: Draws,
  drawn_wide: WideDraws,
  drawn_places: [Whereabouts; 8],
) with scenarios {
  (contracts, wide, places) = (contracts_of(draws), rows_of(drawn_wide), drawn_places[..draws.size])
  with_tool(() => {
    write_register(contracts, wide)
    add_late_rows(contracts, wide)
    arrange_all(places)
    expect output_of("holds") == holds_report(contracts, wide, places)
  })
}
