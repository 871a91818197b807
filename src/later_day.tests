// The commands that take `--on DATE`, run on a simulated machine.
import io
import server/scenarios { main_host, move_clock, read_file, remove_file, run_command }
import ./helpers { day }
import ./main
import ./office {
  add_files, add_row, destroyed_in, has_file, output_of, refusal_of, set_up, set_up_wide,
}

// SALE falls due on 2091-01-07, and LEASE a day later.
fn with_four_contracts(scene: fn()) {
  scenarios.run(main.main, autostart: false, () => {
    set_up_wide("""
      SALE,sale,sales,,,2084-01-06,Acme
      LEASE,lease,property,,,2089-07-07,Beta
      OLD,old,sales,,,2010-12-31,Gamma
      NDA,nda,sales,,,2015-06-30,Delta
      """)
    add_row("amendments.csv", "NDA,renewal,2015-05-01,2086-06-30")
    add_files(["sale/1", "lease/1", "old/1", "nda/1"])
    scene()
  })
}

// ORDER is held through 2091-01-07. LEASE is held for good, and its folder is missing.
fn with_two_holds(scene: fn()) {
  scenarios.run(main.main, autostart: false, () => {
    contracts = """
      MSA,acme/msa,sales,,,2080-12-31,Acme Ltd
      ORDER,acme/order,sales,MSA,,2082-06-30,
      LEASE,lease,property,,,2085-03-31,Beta
      """

    set_up_wide(contracts, "H1,ORDER,2091-01-07,audit,,\nH2,,,dispute,beta,")
    add_files(["acme/msa/1", "acme/order/1"])
    scene()
  })
}

test "a review for a later day has the folders whose periods have ended by then" with scenarios {
  with_four_contracts(() => {
    expect output_of("review --on 2091-01-07") == """
      Review of 2091-01-07

      Due (2):
        "SALE" in "sale": disposal date 2091-01-07 (end date 2084-01-06, retention 7 years)
        "OLD" in "old": disposal date 2018-01-01 (end date 2010-12-31, retention 7 years)

      Staying (2):
        "LEASE" in "lease": disposal date 2091-01-08
        "NDA" in "nda": disposal date 2093-07-01

      Not in the archive (0):

      Kept, though they look overdue (1):
        "NDA" in "nda": it isn't due until 2093-07-01 (end date 2086-06-30 by the renewal signed on 2015-05-01, retention 7 years)

      """

    expect output_of("review --on 2091-01-08") == """
      Review of 2091-01-08

      Due (3):
        "SALE" in "sale": disposal date 2091-01-07 (end date 2084-01-06, retention 7 years)
        "LEASE" in "lease": disposal date 2091-01-08 (end date 2089-07-07, retention 18 months)
        "OLD" in "old": disposal date 2018-01-01 (end date 2010-12-31, retention 7 years)

      Staying (1):
        "NDA" in "nda": disposal date 2093-07-01

      Not in the archive (0):

      Kept, though they look overdue (1):
        "NDA" in "nda": it isn't due until 2093-07-01 (end date 2086-06-30 by the renewal signed on 2015-05-01, retention 7 years)

      """
  })
}

test "a review for a later day leaves out the holds that are released by then" with scenarios {
  with_two_holds(() => {
    expect output_of("review --on 2091-01-08") == """
      Review of 2091-01-08

      Due (2):
        "MSA" in "acme/msa": disposal date 2089-07-01 (end date 2080-12-31, retention 7 years)
        "ORDER" in "acme/order": disposal date 2089-07-01 (end date 2082-06-30, retention 7 years)

      Staying (0):

      Not in the archive (1):
        "LEASE" in "lease": disposal date 2086-10-01

      Kept, though they look overdue (0):

      On hold, but not found (1):
        "LEASE" in "lease": it's under hold "H2" ("dispute")

      """
  })
}

test "the last day that there is doesn't make a period that never ends run out" with scenarios {
  scenarios.run(main.main, autostart: false, () => {
    set_up("A,a,sales,,,9992-12-30\nB,b,sales,,,9992-12-31\nC,c,sales,,,9999-12-31")
    add_files(["a/1", "b/1", "c/1"])
    expect output_of("review --on 9999-12-31").contains("Due (1):\n  \"A\" in \"a\": ")
  })
}

test "a proposal for a day on which nothing is due has that day's lists" with scenarios {
  with_two_holds(() => {
    expect output_of("propose --on 2091-01-07") == """
      There's nothing to propose.

      Kept, though they look overdue (2):
        "MSA" in "acme/msa": "ORDER" is under it and must stay: it's under hold "H1" ("audit")
        "ORDER" in "acme/order": it's under hold "H1" ("audit")

      On hold, but not found (1):
        "LEASE" in "lease": it's under hold "H2" ("dispute")

      """
  })
}

fn set_date(date: Str) { move_clock(day(date).start_of_day() + 9h - Clock.now()) }

test "a batch for a later day is destroyed on that day" with scenarios {
  with_four_contracts(() => {
    _ = output_of("propose --on 2091-01-07")
    _ = output_of("approve 1 --by Ann")
    set_date(each("2091-01-07", "2095-01-01"))
    expect destroyed_in(output_of("run 1")) == ["old", "old/1", "sale", "sale/1"]
    expect has_file("lease/1") and has_file("nda/1")
  })
}

fn line_after_proposed(report: Str) -> Text {
  lines = report.lines()
  at = lines.find_where(line => line.starts_with("Proposed: ")) else panic("it has a heading")
  lines[at + 1]
}

test "every heading of a batch has its day, but only if `--on` gave one" with scenarios {
  (option, expected) = each(
    ("--on 2091-01-07", "As of:    2091-01-07"),
    ("--on 2027-01-07", "As of:    2027-01-07"),
    ("", "Approved: "),
  )

  with_four_contracts(() => {
    for command in ["propose {option}", "show 1", "approve 1 --by Ann", each("run 1", "cancel 1")] {
      expect line_after_proposed(run_command(command).stdout).starts_with(expected)
    }

    record = read_file("records/batch-1/record.txt") else panic("the batch is closed")
    expect line_after_proposed(record).starts_with(expected) and output_of("show 1") == record
    expect record.count("As of:") == if option == "" { 0 } else { 1 }
  })
}

test "a batch that has begun shows its day too" with scenarios {
  with_four_contracts(() => {
    _ = output_of("propose --on 2091-01-07")
    _ = output_of("approve 1 --by Ann")
    _ = run_command("run 1")

    // This is how a crash just before the closing would leave it.
    for name in ["record.txt", "closing.json"] { remove_file("records/batch-1/{name}") }
    shown = output_of("show 1")
    expect shown.starts_with("Batch 1 has begun.")
    expect line_after_proposed(shown) == "As of:    2091-01-07"
  })
}

fn has_records() -> Bool {
  main_host().run_function(() => io.exists("records") catch e { panic("{e}") })
}

test "anything but a date is refused, and repeated" with scenarios {
  given = each(
    "2091-02-29",
    "2091-13-01",
    "2091-1-7",
    "20910107",
    "07/01/2091",
    "12091-01-07",
    "+091-01-07",
    "2091-01-07T00:00",
    " 2091-01-07",
    "2091-01-07 ",
    "today",
    "-x",
    "",
  )

  with_four_contracts(() => {
    expect refusal_of("{each("review", "propose")} --on '{given}'")
      == "dispose: --on needs a real date as YYYY-MM-DD, and not \"{given}\"\n"
    expect not has_records()
  })
}

test "a day that has passed is refused, and repeated" with scenarios {
  given = each("2027-01-06", "2020-01-01", "0001-01-01")
  with_four_contracts(() => {
    expect refusal_of("{each("review", "propose")} --on {given}")
      == "dispose: --on needs today or a later day, and not \"{given}\"\n"
    expect not has_records()
  })
}

test "the other commands refuse `--on` as they do any unknown option" with scenarios {
  command = each("holds", "show 1", "approve 1 --by Ann", "run 1", "cancel 1")
  with_two_holds(() => {
    refusal = refusal_of("{command} --on 2091-01-07")
    expect refusal.contains("unknown option --on")
    expect refusal == refusal_of("{command} --xyz 2091-01-07").replace("--xyz", "--on")
  })
}
