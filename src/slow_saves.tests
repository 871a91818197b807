// A run that starts while a program is saving one of the register's files.
import file_details
import io
import tasks
import server/scenarios { main_host, run_command, start_command, write_file }
import ./office { add_files, add_row, approve_batch, has_file, on_disk, set_up, with_tool }

const user = 1000

// Batch 1 has A, and was approved by a user who isn't root and who owns the register.
fn with_users_own_batch(scene: fn()) {
  with_tool(() => {
    main_host().edit_disk(disk => { disk.user = user })
    set_up("A,a,sales,,,2010-01-31")
    add_files(["a/1"])
    approve_batch()
    scene()
  })
}

// Moves a register file to another name, and leaves a link to that in its place.
fn link(name: Str, target: Path) {
  on_disk(() => {
    io.rename("register/{name}", "register/2027.csv")
    file_details.make_symlink(target, "register/{name}")
  })
}

fn give_away(name: Str) {
  main_host().edit_disk(disk => { disk.user = 0 })
  on_disk(() => file_details.chown("register/{name}", user + 1, none))
  main_host().edit_disk(disk => { disk.user = user })
}

// Saves the file again, with a pause before its last row, and runs the batch in that pause.
fn run_during_save(name: Str, pause: Duration) -> scenarios.CommandResult {
  (_, result) = tasks.all(
    () => on_disk(() => {
      text = io.read_text("register/{name}").trim_end()
      (start, last_row) = text.cut_last('\n')
      file = io.open_to_write("register/{name}")
      file.resize(0)
      file.add(start)
      _ = tasks.sleep(pause)
      file.add("\n{last_row else panic("it has a row")}\n")
    }),
    () => {
      _ = tasks.sleep(1s)
      run_command("run 1")
    },
  )

  result
}

test "a run waits for a hold or a renewal that's being saved behind a link" with scenarios {
  (name, row) =
    each(("holds.csv", "H1,A,,dispute"), ("amendments.csv", "A,renewal,2010-01-04,2090-01-31"))

  with_users_own_batch(() => {
    add_row(name, row)
    link(name, "2027.csv")
    expect run_during_save(name, 6s).exit_code == 1 and has_file("a/1")
  })
}

test "a run waits for a hold that's being saved in another user's file" with scenarios {
  with_users_own_batch(() => {
    add_row("holds.csv", "H1,A,,dispute")
    give_away("holds.csv")
    expect run_during_save("holds.csv", 6s).exit_code == 1 and has_file("a/1")
  })
}

// A last row that keeps A. Two periods for one category refuse the register.
table LastRow | file_name: Str   | row: Str                          | exit_code: Int {
  retention   | "retention.csv"  | "sales,permanent"                 | 2
  contracts   | "contracts.csv"  | "A,a,sales,,,2090-01-31"          | 1
  amendments  | "amendments.csv" | "A,renewal,2010-01-04,2090-01-31" | 1
  holds       | "holds.csv"      | "H1,A,,dispute"                   | 1
}

// How a register file is kept, and whether Linux can then tell that it's open for writing.
table Storage                 | can_tell: Bool {
  plain                       | true
  behind_a_link               | true
  behind_a_full_path          | true
  behind_two_links            | true
  another_users               | false
  another_users_behind_a_link | false
}

fn arrange(name: Str, storage: Storage) {
  if not storage.can_tell { give_away(name) }
  match storage {
    :plain | :another_users => {}
    :behind_a_link | :another_users_behind_a_link => link(name, "2027.csv")
    :behind_a_full_path => link(name, "/here/register/2027.csv")
    :behind_two_links => {
      link(name, "links/latest.csv")
      on_disk(() => {
        io.make_folders("register/links")
        file_details.make_symlink("../2027.csv", "register/links/latest.csv")
      })
    }
  }
}

test "however a file is kept, a run goes by the whole of a save that pauses" with scenarios {
  (last, storage) = (each(LastRow.all), each(Storage.all))
  pause = each(4s, if storage.can_tell { 50s } else { 20s })
  with_users_own_batch(() => {
    add_row(last.file_name, last.row)
    arrange(last.file_name, storage)
    expect run_during_save(last.file_name, pause).exit_code == last.exit_code and has_file("a/1")
  })
}

test "a run waits 2 s if Linux can tell that nobody is writing, and else 20 s" with scenarios {
  (last, storage) = (each(LastRow.all), each(Storage.all))
  with_users_own_batch(() => {
    arrange(last.file_name, storage)
    (started, wait) = (Clock.now(), if storage.can_tell { 2s } else { 20s })
    expect run_command("run 1").exit_code == 0 and not has_file("a/1")
    expect wait <= Clock.now() - started < wait + 1s
  })
}

test "the 20 s begin again at each change, and a run still gives up after a minute" with scenarios {
  (pauses, exit_code) = each((2, 1), (3, 2))
  with_users_own_batch(() => {
    give_away("holds.csv")
    (_, result) = tasks.all(
      () => on_disk(() => {
        for number in 1..=pauses {
          _ = tasks.sleep(17s)
          io.append_lines(
            "register/holds.csv",
            "H1,A,{if number < pauses { "2020-01-01" } else { "" }},\n",
          )
        }
      }),
      () => run_command("run 1"),
    )

    expect result.exit_code == exit_code and has_file("a/1")
  })
}

test "a link to nothing isn't taken for an empty file, but its file may arrive" with scenarios {
  with_users_own_batch(() => {
    link("holds.csv", "2028.csv")
    expect run_command("run 1").stderr
      .ends_with(`"register/holds.csv": no such file or folder` + "\n")

    process = start_command("run 1")
    _ = tasks.sleep(1s)
    write_file("register/2028.csv", "hold,contract,released,reason\nH1,A,,\n")
    expect process.wait_for_exit(1m) == 1 and has_file("a/1")
  })
}
