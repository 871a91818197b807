// A run that starts while a program is saving one of the register's files.
import file_details
import io
import tasks
import server/scenarios { main_host, run_command }
import ./main
import ./office { add_files, add_row, approve_batch, has_file, set_up }

const user = 1000

// Batch 1 has A, and was approved by a user who isn't root and who owns the register.
fn with_approved_batch(scene: fn()) {
  scenarios.run(main.main, autostart: false, () => {
    main_host().edit_disk(disk => { disk.user = user })
    set_up("A,a,sales,,,2010-01-31")
    add_files(["a/1"])
    approve_batch()
    scene()
  })
}

fn on_disk(change: fn() fails io.Error) {
  main_host().run_function(() => change() catch e { panic("{e}") })
}

// Moves a register file to another name, and leaves a link to that in its place.
fn link(name: Str, target: Path) {
  on_disk(() => {
    io.rename("register/{name}", "register/2027.csv")
    file_details.make_symlink(target, "register/{name}")
  })
}

fn give_away(name: Str) {
  main_host().edit_disk(disk => { disk.user = 0 })
  on_disk(() => file_details.chown("register/{name}", user + 1, none))
  main_host().edit_disk(disk => { disk.user = user })
}

// Saves the file again, with a pause before its last row, and runs the batch in that pause.
fn run_during_save(name: Str, pause: Duration) -> scenarios.CommandResult {
  (_, result) = tasks.all(
    () => on_disk(() => {
      text = io.read_text("register/{name}").trim_end()
      (start, last_row) = text.cut_last('\n')
      file = io.open_to_write("register/{name}")
      file.resize(0)
      file.add(start)
      _ = tasks.sleep(pause)
      file.add("\n{last_row else panic("it has a row")}\n")
    }),
    () => {
      _ = tasks.sleep(1s)
      run_command("run 1")
    },
  )

  result
}

test "a run waits for a hold or a renewal that's being saved behind a link" with scenarios {
  (name, row) =
    each(("holds.csv", "H1,A,,dispute"), ("amendments.csv", "A,renewal,2010-01-04,2090-01-31"))

  with_approved_batch(() => {
    add_row(name, row)
    link(name, "2027.csv")
    expect run_during_save(name, 6s).exit_code == 1 and has_file("a/1")
  })
}

test "a run waits for a hold that's being saved in another user's file" with scenarios {
  with_approved_batch(() => {
    add_row("holds.csv", "H1,A,,dispute")
    give_away("holds.csv")
    expect run_during_save("holds.csv", 6s).exit_code == 1 and has_file("a/1")
  })
}
