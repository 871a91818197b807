// Today is the date in the machine's own time zone.
import server/scenarios { run_command }
import ./office {
  add_files, add_row, approve_batch, destroyed_in, each_zone, has_file, output_of, refusal_of,
  set_local_time, set_up, with_tool,
}

test "a folder stays until local midnight at the end of its period" with scenarios {
  (zone, ahead) = each_zone()
  with_tool(settings: ["TZ={zone}"], () => {
    set_up("A,a,sales,,,2020-01-07")
    add_files(["a/1"])
    set_local_time(ahead, "2027-01-07", 24h - 1s)
    expect output_of("review").starts_with("Review of 2027-01-07\n\nDue (0):")
    expect output_of("propose").starts_with("There's nothing to propose.")

    set_local_time(ahead, "2027-01-08", 0s)
    approve_batch()
    expect destroyed_in(output_of("run 1")) == ["a", "a/1"]
  })
}

test "a run on the last evening of a hold keeps the folder, even past midnight" with scenarios {
  (zone, ahead) = each_zone()
  with_tool(settings: ["TZ={zone}"], () => {
    set_up("A,a,sales,,,2010-01-31")
    add_files(["a/1"])
    approve_batch()
    add_row("holds.csv", "H1,A,2027-01-08,")
    set_local_time(ahead, "2027-01-08", 24h - 1s)
    expect run_command("run 1").exit_code == 1 and has_file("a/1")
  })
}

test "an unknown time zone isn't taken for UTC" with scenarios {
  with_tool(settings: ["TZ=Nowhere/Town"], () => {
    set_up("A,a,sales,,,2010-01-31")
    add_files(["a/1"])
    expect refusal_of("propose").contains("Nowhere/Town")
  })
}
