// The commands that take `--on DATE`, run on a simulated machine.
import io
import server/scenarios { main_host, read_file, remove_file, run_command, write_file }
import ./office {
  add_files, add_row, destroyed_in, each_zone, has_file, on_disk, output_of, refusal_of, set_date,
  set_local_time, set_up, set_up_wide, with_tool,
}

// SALE falls due on 2091-01-07, and LEASE a day later.
fn with_four_contracts(scene: fn()) {
  with_tool(() => {
    set_up_wide("""
      SALE,sale,sales,,,2084-01-06,Acme
      LEASE,lease,property,,,2089-07-07,Beta
      OLD,old,sales,,,2010-12-31,Gamma
      NDA,nda,sales,,,2015-06-30,Delta
      """)
    add_row("amendments.csv", "NDA,renewal,2015-05-01,2086-06-30")
    add_files(["sale/1", "lease/1", "old/1", "nda/1"])
    scene()
  })
}

// ORDER is held through 2091-01-07. LEASE is held for good, and its folder is missing.
fn with_two_holds(scene: fn()) {
  with_tool(() => {
    contracts = """
      MSA,acme/msa,sales,,,2080-12-31,Acme Ltd
      ORDER,acme/order,sales,MSA,,2082-06-30,
      LEASE,lease,property,,,2085-03-31,Beta
      """

    set_up_wide(contracts, "H1,ORDER,2091-01-07,audit,,\nH2,,,dispute,beta,")
    add_files(["acme/msa/1", "acme/order/1"])
    scene()
  })
}

test "a review for a later day has the folders whose periods have ended by then" with scenarios {
  with_four_contracts(() => {
    expect output_of("review --on 2091-01-07") == """
      Review of 2091-01-07

      Due (2):
        "SALE" in "sale": disposal date 2091-01-07 (end date 2084-01-06, retention 7 years)
        "OLD" in "old": disposal date 2018-01-01 (end date 2010-12-31, retention 7 years)

      Staying (2):
        "LEASE" in "lease": disposal date 2091-01-08
        "NDA" in "nda": disposal date 2093-07-01

      Not in the archive (0):

      Kept, though they look overdue (1):
        "NDA" in "nda": it isn't due until 2093-07-01 (end date 2086-06-30 by the renewal signed on 2015-05-01, retention 7 years)

      """

    expect output_of("review --on 2091-01-08") == """
      Review of 2091-01-08

      Due (3):
        "SALE" in "sale": disposal date 2091-01-07 (end date 2084-01-06, retention 7 years)
        "LEASE" in "lease": disposal date 2091-01-08 (end date 2089-07-07, retention 18 months)
        "OLD" in "old": disposal date 2018-01-01 (end date 2010-12-31, retention 7 years)

      Staying (1):
        "NDA" in "nda": disposal date 2093-07-01

      Not in the archive (0):

      Kept, though they look overdue (1):
        "NDA" in "nda": it isn't due until 2093-07-01 (end date 2086-06-30 by the renewal signed on 2015-05-01, retention 7 years)

      """
  })
}

test "a review for a later day leaves out the holds that are released by then" with scenarios {
  with_two_holds(() => {
    expect output_of("review --on 2091-01-08") == """
      Review of 2091-01-08

      Due (2):
        "MSA" in "acme/msa": disposal date 2089-07-01 (end date 2080-12-31, retention 7 years)
        "ORDER" in "acme/order": disposal date 2089-07-01 (end date 2082-06-30, retention 7 years)

      Staying (0):

      Not in the archive (1):
        "LEASE" in "lease": disposal date 2086-10-01

      Kept, though they look overdue (0):

      On hold, but not found (1):
        "LEASE" in "lease": it's under hold "H2" ("dispute")

      """
  })
}

test "the last day that there is doesn't make a period that never ends run out" with scenarios {
  with_tool(() => {
    set_up("A,a,sales,,,9992-12-30\nB,b,sales,,,9992-12-31\nC,c,sales,,,9999-12-31")
    add_files(["a/1", "b/1", "c/1"])
    expect output_of("review --on 9999-12-31").contains("Due (1):\n  \"A\" in \"a\": ")
  })
}

test "a proposal for a day on which nothing is due has that day's lists" with scenarios {
  with_two_holds(() => {
    expect output_of("propose --on 2091-01-07") == """
      There's nothing to propose.

      Kept, though they look overdue (2):
        "MSA" in "acme/msa": "ORDER" is under it and must stay: it's under hold "H1" ("audit")
        "ORDER" in "acme/order": it's under hold "H1" ("audit")

      On hold, but not found (1):
        "LEASE" in "lease": it's under hold "H2" ("dispute")

      """
  })
}

test "a batch for a later day is destroyed on that day" with scenarios {
  with_four_contracts(() => {
    _ = output_of("propose --on 2091-01-07")
    _ = output_of("approve 1 --by Ann")
    set_date(each("2091-01-07", "2095-01-01"))
    expect destroyed_in(output_of("run 1")) == ["old", "old/1", "sale", "sale/1"]
    expect has_file("lease/1") and has_file("nda/1")
  })
}

test "a run that's a day early changes nothing, and the batch runs on its day" with scenarios {
  with_four_contracts(() => {
    _ = output_of("propose --on 2091-01-07")
    _ = output_of("approve 1 --by Ann")
    set_date("2091-01-06")
    before = main_host().edit_disk(disk => disk.files)
    expect refusal_of("{each("", "--register other", "--archive other")} run 1")
      == "dispose: batch 1 can't be run before 2091-01-07\n"
    expect main_host().edit_disk(disk => disk.files) == before

    set_date("2091-01-07")
    expect destroyed_in(output_of("run 1")) == ["old", "old/1", "sale", "sale/1"]
  })
}

test "an early run of a batch that isn't approved gives both reasons" with scenarios {
  with_four_contracts(() => {
    _ = output_of("propose --on 2091-01-07")
    expect refusal_of("run 1")
      == "dispose: batch 1 isn't approved, and can't be run before 2091-01-07\n"
  })
}

test "before its day, a batch can be canceled, and a run then prints its record" with scenarios {
  with_four_contracts(() => {
    _ = output_of("propose --on 2091-01-07")
    _ = output_of("approve 1 --by Ann")
    record = output_of("cancel 1")
    expect run_command("run 1") == scenarios.CommandResult { exit_code: 1, stdout: record }
  })
}

test "a run keeps what's held on its own day, whatever day its batch is for" with scenarios {
  date = each("2091-01-08", "2091-01-09")
  with_two_holds(() => {
    expect output_of("propose --on 2091-01-08").contains("To destroy (2):")
    _ = output_of("approve 1 --by Ann")
    add_row("holds.csv", "H1,ORDER,{date},audit,,")
    set_date(date)
    result = run_command("run 1")
    expect result.exit_code == 1 and has_file("acme/msa/1") and has_file("acme/order/1")
    expect result.stdout.contains(`"ORDER" in "acme/order": it's under hold "H1"`)
  })
}

test "a change that's dated ahead counts from its day, in a review and in a batch" with scenarios {
  with_four_contracts(() => {
    add_row("amendments.csv", "OLD,amendment,2030-01-01,2030-06-30")
    doubt = `"OLD" in "old": the amendment signed on 2030-01-01 is dated in the future`
    expect output_of("review --on 2029-12-31").contains(doubt)
    expect not output_of("review --on 2030-01-01").contains(doubt)
    expect output_of("propose --on 2037-07-01").contains("To destroy (1):\n  \"OLD\" in ")
    _ = output_of("approve 1 --by Ann")
    expect refusal_of("run 1").contains("2037-07-01") and has_file("old/1")

    set_date("2037-07-01")
    expect destroyed_in(output_of("run 1")) == ["old", "old/1"]
  })
}

test "a run doubts a change until its own day reaches it, whatever its batch's day" with scenarios {
  with_four_contracts(() => {
    _ = output_of("propose --on 2029-01-01")
    _ = output_of("approve 1 --by Ann")
    add_row("amendments.csv", "OLD,amendment,2030-01-01,2030-06-30")
    (date, reason) = each(
      ("2029-12-31", "the amendment signed on 2030-01-01 is dated in the future"),
      ("2030-01-01", "it isn't due until 2037-07-01"),
    )

    set_date(date)
    result = run_command("run 1")
    expect result.exit_code == 1 and has_file("old/1")
    expect result.stdout.contains(`"OLD" in "old": ` + reason)
  })
}

test "a missing folder is warned of by the day that's judged, and by a run's own" with scenarios {
  with_four_contracts(() => {
    add_row("contracts.csv", "LOST,lost,sales,,,2010-01-31,Acme")
    add_row("holds.csv", "H1,LOST,2030-01-01,,,")
    warning = "On hold, but not found (1):\n  \"LOST\" in "
    expect output_of("review --on 2030-01-01").contains(warning)
    expect not output_of("propose --on 2030-01-02").contains(warning)
    _ = output_of("approve 1 --by Ann")
    add_row("holds.csv", "H1,LOST,2030-01-03,,,")
    set_date("2030-01-03")
    expect output_of("run 1").contains(warning)
  })
}

test "a batch can't be run while a hold that its proposal passed over is in force" with scenarios {
  with_tool(() => {
    set_up("A,a,sales,,,2010-01-31\nH,misfiled,sales,,,2010-01-31", holds: "H1,H,2030-01-01,")
    add_files(["a/1", "a/misfiled/1"])
    _ = output_of("propose --on 2091-01-07")
    _ = output_of("approve 1 --by Ann")
    result = run_command("run 1")
    expect has_file("a/misfiled/1")
    expect result.exit_code == 2 and result.stdout == "" and result.stderr.contains("2091-01-07")
  })
}

// These were saved for another register and another archive.
const saved_proposal = `{"signature":{"at":"2027-01-04T09:00:00Z","user":1000},`
  + `"register":"/office/register","archive":"/office/archive","items":[{"contract":"A",`
  + `"folder":"a","basis":"end date 2010-01-31, retention 7 years","entries":[{"path":"a",`
  + `"content":"folder","has_other_links":false},{"path":"a/signed.txt","content":{"file":{`
  + `"size":7,"sha256":"ad093de033f89b590459503f94d25ea4a36fd044f7ce6d674f43e0d8412161f9"}},`
  + `"has_other_links":false}]}],"kept":[],"not_found":[],"as_of":"2091-01-07"}`

const saved_approval = `{"by":"Ann","signature":{"at":"2027-01-04T10:00:00Z","user":1000},`
  + `"fingerprint":"bf0fe0a21ffc8cec8cb289c8ba72d7fea60890ae1775731da09b739069d6903c"}`

test "an early run is refused for its day before its places, and the approval stands"
    with scenarios {
  with_tool(() => {
    set_up("A,a,sales,,,2010-01-31")
    write_file("archive/a/signed.txt", "signed\n")
    write_file("records/batch-1/proposal.json", saved_proposal)
    write_file("records/batch-1/approval.json", saved_approval)
    expect refusal_of("run 1") == "dispose: batch 1 can't be run before 2091-01-07\n"
    expect output_of("show 1") == """
      Batch 1 is approved.
      Archive:  "/office/archive"
      Register: "/office/register"
      Proposed: 2027-01-04T09:00:00.000Z (user 1000), SHA-256 bf0fe0a21ffc8cec8cb289c8ba72d7fea60890ae1775731da09b739069d6903c
      As of:    2091-01-07
      Approved: 2027-01-04T10:00:00.000Z (user 1000), by "Ann"

      To destroy (1):
        "A" in "a": 1 file, 7 bytes (end date 2010-01-31, retention 7 years)
          "a": folder
          "a/signed.txt": 7 bytes, SHA-256 ad093de033f89b590459503f94d25ea4a36fd044f7ce6d674f43e0d8412161f9

      Kept, though they look overdue (0):

      """
  })
}

fn line_after_proposed(report: Str) -> Text {
  lines = report.lines()
  at = lines.find_where(line => line.starts_with("Proposed: ")) else panic("it has a heading")
  lines[at + 1]
}

test "every heading of a batch has its day, but only if `--on` gave one" with scenarios {
  (option, expected) = each(
    ("--on 2091-01-07", "As of:    2091-01-07"),
    ("--on 2027-01-07", "As of:    2027-01-07"),
    ("", "Approved: "),
  )

  with_four_contracts(() => {
    for command in ["propose {option}", "show 1", "approve 1 --by Ann", each("run 1", "cancel 1")] {
      if command == "run 1" { set_date("2091-01-07") }
      expect line_after_proposed(run_command(command).stdout).starts_with(expected)
    }

    record = read_file("records/batch-1/record.txt") else panic("the batch is closed")
    expect line_after_proposed(record).starts_with(expected) and output_of("show 1") == record
    expect record.count("As of:") == if option == "" { 0 } else { 1 }
  })
}

test "a batch that has begun shows its day too" with scenarios {
  with_four_contracts(() => {
    _ = output_of("propose --on 2091-01-07")
    _ = output_of("approve 1 --by Ann")
    set_date("2091-01-07")
    _ = output_of("run 1")

    // This is how a crash just before the closing would leave it.
    for name in ["record.txt", "closing.json"] { remove_file("records/batch-1/{name}") }
    shown = output_of("show 1")
    expect shown.starts_with("Batch 1 has begun.")
    expect line_after_proposed(shown) == "As of:    2091-01-07"
  })
}

fn has_records() -> Bool { on_disk(() => io.exists("records")) }

test "anything but a date is refused, and repeated" with scenarios {
  given = each(
    "2091-02-29",
    "2091-13-01",
    "2091-1-7",
    "20910107",
    "07/01/2091",
    "12091-01-07",
    "+091-01-07",
    "2091-01-07T00:00",
    " 2091-01-07",
    "2091-01-07 ",
    "today",
    "-x",
    "",
  )

  with_four_contracts(() => {
    expect refusal_of("{each("review", "propose")} --on '{given}'")
      == "dispose: --on needs a real date as YYYY-MM-DD, and not \"{given}\"\n"
    expect not has_records()
  })
}

test "a day that has passed is refused, and repeated" with scenarios {
  given = each("2027-01-06", "2020-01-01", "0001-01-01")
  with_four_contracts(() => {
    expect refusal_of("{each("review", "propose")} --on {given}")
      == "dispose: --on needs today or a later day, and not \"{given}\"\n"
    expect not has_records()
  })
}

test "the other commands refuse `--on` as they do any unknown option" with scenarios {
  command = each("holds", "show 1", "approve 1 --by Ann", "run 1", "cancel 1")
  with_two_holds(() => {
    refusal = refusal_of("{command} --on 2091-01-07")
    expect refusal.contains("unknown option --on")
    expect refusal == refusal_of("{command} --xyz 2091-01-07").replace("--xyz", "--on")
  })
}

test "`--on` takes today's date until local midnight" with scenarios {
  (zone, ahead) = each_zone()
  with_tool(settings: ["TZ={zone}"], () => {
    set_up("A,a,sales,,,2020-01-07")
    add_files(["a/1"])
    set_local_time(ahead, "2027-01-07", 24h - 1s)
    expect output_of("review --on 2027-01-07") == output_of("review")

    set_local_time(ahead, "2027-01-08", 1ms)  // The clock only moves by whole milliseconds.
    expect refusal_of("review --on 2027-01-07").contains("today or a later day")
  })
}

test "a batch can't be run until local midnight at the start of its day" with scenarios {
  (zone, ahead) = each_zone()
  with_tool(settings: ["TZ={zone}"], () => {
    set_up("A,a,sales,,,2010-01-31")
    add_files(["a/1"])
    _ = output_of("propose --on 2027-01-09")
    _ = output_of("approve 1 --by Ann")
    set_local_time(ahead, "2027-01-08", 24h - 1s)
    expect refusal_of("run 1").contains("2027-01-09") and has_file("a/1")

    set_local_time(ahead, "2027-01-09", 1ms)
    expect destroyed_in(output_of("run 1")) == ["a", "a/1"]
  })
}
