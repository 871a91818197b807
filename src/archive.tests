// Contracts' folders that are reached by a link, or that this user may not list or change.
import file_details
import server/scenarios { run_command }
import ./office {
  add_files, add_row, approve_batch, destroyed_in, has_file, on_disk, refusal_of, set_up,
  with_approved_batch, with_tool,
}

test "a contract can't reach into another's folder by a link" with scenarios {
  with_tool(() => {
    set_up("A,a,sales,,,2010-01-31\nB,{each("b", "b/annex")},sales,,,2010-01-31", holds: "H,B,,")
    add_files(["a/annex/1"])
    on_disk(() => file_details.make_symlink("a", "archive/b"))
    expect refusal_of("review").contains(`"B" reaches its folder by a symbolic link`)
  })
}

test "a link that's made after approval can't lead a held contract into the batch" with scenarios {
  with_approved_batch(() => {
    add_row("contracts.csv", "HELD,{each("held", "held/order")},sales,,,2010-01-31")
    add_row("holds.csv", "H1,HELD,,")
    on_disk(() => file_details.make_symlink("msa", "archive/held"))
    expect refusal_of("run 1").contains(`"HELD" reaches its folder by a symbolic link`)
    expect has_file("msa/1") and has_file("msa/order/1") and has_file("lease/1")
  })
}

fn set_mode(path: Str, mode: Int) {
  on_disk(() => file_details.set_metadata(io.Folder.open_to_edit("archive"), path, mode: mode))
}

test "a contract in a folder that can't be listed doesn't stop its batch" with scenarios {
  with_tool(() => {
    set_up("A,a,sales,,,2010-01-31\nB,legal/b,sales,,,2010-01-31")
    add_files(["a/1", "legal/b/1"])
    set_mode("legal", 0o111)
    approve_batch()
    result = run_command("run 1")
    expect result.exit_code == 1 and destroyed_in(result.stdout) == ["a", "a/1"]
    expect result.stdout.contains(`"B" in "legal/b": "legal" can't be emptied: access is denied`)
  })
}

test "whatever a folder's mode, a contract goes or stays whole and its batch ends" with scenarios {
  folders: List<Text> = ["eu/de/b", "eu/de/b/annex", "eu/de/b/empty"]
  files: List<Text> = ["eu/de/b/1", "eu/de/b/annex/1"]
  (path, mode) = (each(folders + ["eu", "eu/de"]), each(0..=7) * 0o111)
  is_set_late = each(false, true)
  with_tool(() => {
    set_up("A,a,sales,,,2010-01-31\nB,eu/de/b,sales,,,2010-01-31")
    add_files(["a/1", "eu/de/b/1", "eu/de/b/annex/1"])
    on_disk(() => io.make_folders("archive/eu/de/b/empty"))
    if not is_set_late { set_mode(path, mode) }
    approve_batch()
    if is_set_late { set_mode(path, mode) }

    record = run_command("run 1").stdout
    expect not record.contains("isn't in the register")
    if destroyed_in(record) == (folders + files + ["a", "a/1"]).sorted() { return }
    expect mode is not 0o555 | 0o777
    expect destroyed_in(record) == ["a", "a/1"] and record.contains(`"B" in "eu/de/b": `)
    set_mode(path, 0o755)
    expect files.all(file => has_file(file))
  })
}
