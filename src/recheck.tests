import file_details
import system { FakeDisk }
import tasks
import ./failures { Mistakes }
import ./helpers { day, disk_with_register, sheets }

const contracts = "A,a,sales,,,2010-01-31\nB,b,sales,A,,2010-01-31\nC,c,sales,B,,2010-01-31\n"

with Fs, Disk, FileInfo, FileControl = disk_with_register(contracts, ["a/1", "c/1"])

fn top() -> io.Folder { io.Folder.open_to_read("archive") }

fn recheck() -> Recheck { Recheck.new("register", top(), day("2027-01-07")) }

test "a hold that arrives between two questions is seen" {
  var asked = recheck()
  expect asked.objection(top(), "C", "c") is none
  io.append_lines("register/holds.csv", "H1,C,,\n")
  expect asked.objection(top(), "C", "c") == `it's under hold "H1"`
}

test "a contract that has been moved or dropped isn't cleared" {
  var asked = recheck()
  io.save("register/contracts.csv", sheets("C,d,sales,,,2010-01-31").contracts)
  expect asked.objection(top(), "C", "c") == `the register now has it in "d"`
  expect asked.objection(top(), "A", "a") == "it's no longer in the register"
}

test "a parent waits for every folder under it to be gone" {
  var asked = recheck()
  expect asked.objection(top(), "A", "a") == `"C" is under it, and its folder is still there`
  io.remove_tree("archive/c")
  expect asked.objection(top(), "A", "a") is none
}

test "any one folder in a branching tree keeps just those above it, however often it's asked" {
  // Each contract's name is its parent's with one more letter.
  ids: List<Text> = ["p", "pa", "pb", "paa", "pab", "pba", "pbb"]
  rows = ids.map(id => "{id},{id},sales,{id[..id.size - 1]},,2010-01-31")
  io.save("register/contracts.csv", sheets(rows.join("\n")).contracts)
  remaining = each(ids)
  io.make_folders("archive/{remaining}")
  var asked = recheck()
  for id in ids {
    is_above = id != remaining and remaining.starts_with(id)
    for _ in 0..2 {
      expect (asked.objection(top(), id, id) is not none) == is_above
    }
  }
}

test "a list of holds that's half written isn't acted on" {
  var asked = recheck()
  file = io.open_to_write("register/holds.csv")
  file.add("H0,A,2020-01-01,\n")
  expect asked.objection(top(), "C", "c") fails Mistakes { .. }

  file.add("H1,C,,\n")
  _ = take file
  expect asked.objection(top(), "C", "c") == `it's under hold "H1"`
}

test "the day stays the same, however often the register is read again" {
  io.save("register/contracts.csv", sheets("C,c,sales,,,2020-01-07").contracts)
  var asked = recheck()
  for _ in 0..3 {
    io.append_lines("register/holds.csv", "H0,C,2020-01-01,\n")
    expect asked.objection(top(), "C", "c")
      == "it isn't due until 2027-01-08 (end date 2020-01-07, retention 7 years)"
  }
}

test "links are looked for again whenever the register is read" {
  var asked = recheck()
  file_details.make_symlink("c", "archive/d")
  io.append_lines("register/contracts.csv", "D,d,sales,,,2010-01-31\n")
  io.append_lines("register/holds.csv", "H1,D,,\n")
  expect asked.objection(top(), "C", "c") fails Mistakes {
    lines: [`"D" reaches its folder by a symbolic link: list the real folder`],
  }
}

test "a failing disk can't hide a link" {
  file_details.make_symlink("c", "archive/b")
  archive = top()
  failing_call = each(0..200)
  Fs.failing_calls = [failing_call]
  expect Recheck.new("register", archive, day("2027-01-07")) fails _
  if failing_call == 199 { expect not Fs.failing_calls.is_empty() }  // So no call is left out.
}

test "a folder that this user can't look into keeps its parent, and stops nothing else" {
  io.save(
    "register/contracts.csv",
    sheets("A,a,sales,,,2010-01-31\nB,c/b,sales,A,,2010-01-31\nD,d,sales,,,2010-01-31").contracts,
  )

  file_details.chmod("archive/c", 0)
  var asked = recheck()
  expect asked.objection(top(), "A", "a") == `"B" is under it, and its folder is still there`
  expect asked.objection(top(), "D", "d") is none
}
