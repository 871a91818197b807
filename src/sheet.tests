// Stray quotes, and the cells and headings of several lines that look like them.
import server/scenarios { run_command, write_file }
import ./helpers { mistakes, sheets }
import ./office { add_row, has_file, output_of, refusal_of, with_approved_batch }

// A line of a sheet, in which each x is free text.
table Typed  | header: Str                                         | line: Str {
  contracts  | "contract,folder,category,parent,starts,ends,notes" | "A,a,sales,,,2010-01-01,x"
  amendments | "notes,contract,kind,signed,ends"                   | "x,A,renewal,2009-01-01,2012-01-01"
  holds      | "hold,contract,released,reason"                     | "H1,A,,x"
  released   | "hold,notes,contract,reason,released"               | "H1,x,A,x, 2020-01-01"
  wide       | "hold,contract,released,reason,counterparty,category" | "H1,,,x,x,sales"
  unnamed    | "hold,contract,released,reason,notes,"              | "H1,A,,x,x,"
  noted      | "contract,kind,signed,ends,notes"                   | "A,renewal,2009-01-01,2012-01-01,x"
  retention  | "category,keep,notes,owner"                         | "sales,7 years,x,"
}

fn count_rows(typed: Typed, text: Str) -> Int {
  match typed {
    :retention => rows<RetentionRow>(:retention, text).size
    :contracts => rows<ContractRow>(:contracts, text).size
    :amendments | :noted => rows<AmendmentRow>(:amendments, text).size
    :holds | :released | :wide | :unnamed => rows<HoldRow>(:holds, text).size
  }
}

test "wherever two stray quotes fall, each line is read as a row or the sheet is refused" {
  (typed, ending) = (each(Typed.all), each("\n", "\r\n"))
  text = typed.header + ending + (typed.line + ending).repeat(3)
  edges = List.filled_by(text.size, at => at).filter(at => {
    at == 0 or text[at - 1] is ',' | '\n' or text[at] is ',' | '\r' | '\n'
  })

  first = each(edges)
  second = each(edges.filter(at => at >= first))
  damaged = "{text[..first]}\"{text[first..second]}\"{text[second..]}"
  expect (count_rows(typed, damaged) catch Mistakes(_) { return }) == 3
}

test "a header that takes in a row is refused, however its heading begins and ends" {
  header = each(
    "hold,contract,released,reason,\"\nH1,A,,dispute,\"",
    "hold,contract,released,reason,\"notes\nH1\",A,,dispute,",
    "hold,contract,released,reason,\"notes\nH1,A,,hold,\n\"",
    "\"notes\n,H1,A,,dispute\n\",hold,contract,released,reason",
    "\"Date\nreceived\",hold,contract,released,reason,\"notes\n,H1,A,,dispute,\"",
  )

  expect mistakes(Sheets { ..sheets("A,a,sales,,,2010-01-01"), holds: header + "\n" })
    == "holds.csv: a quote in the header takes in a line that looks like a row"
}

test "a heading of two lines may be anywhere, even beside columns that have no name" {
  typed = each(Typed.all)
  var names = typed.header.split(',').list(), cells = typed.line.split(',').list()
  at = each(0..=names.size)
  names.insert(at, each("\"Date\nreceived\"", "\"Signed by,\r\nif known\""))
  cells.insert(at, "x")
  unnamed = ",".repeat(each(0..=8))
  text = "{names.join(",")}{unnamed}\n" + "{cells.join(",")}{unnamed}\n".repeat(3)
  expect count_rows(typed, text) == 3
}

test "a sheet with no rows may have a heading of two lines too" {
  typed = each(Typed.all)
  var names = typed.header.split(',').list()
  names.insert(each(0..=names.size), "\"Date\nreceived\"")
  header = names.join(",") + each("", ",")

  // With no row below it, this can't be told from a header and the row `received,notes,owner,`.
  if header == "category,keep,\"Date\nreceived\",notes,owner," {
    expect count_rows(typed, header + "\n") fails Mistakes { .. }
  } else {
    expect count_rows(typed, header + "\n") == 0
  }
}

test "a spreadsheet's cell may have several lines of prose" {
  typed = each(Typed.all)
  prose =
    "Smith v. Us, filed 2019-05-01\n\nKeep mail, letters, drafts, bills, notes, maps, and tapes"
  line = typed.line.replace("x", "\"{prose}\"")
  expect count_rows(typed, "{typed.header}\n" + "{line}\n".repeat(3)) == 3
}

test "a hold between two ditto marks isn't taken for part of a reason" with scenarios {
  with_approved_batch(() => {
    add_row("holds.csv", "H1,MSA,,Smith v. Us\nH1,ORDER,,\"\nH1,LEASE,,\"")
    result = run_command("run 1")
    expect has_file("lease/1")
    expect result.exit_code == 2 and result.stderr.contains("holds.csv line 4: a quote")
  })
}

test "a stray quote in a header can't hide a hold or a renewal" with scenarios {
  (name, text) = each(
    (
      "holds.csv",
      "hold,contract,released,reason,\"notes\nH1,LEASE,,dispute,\nH2,LEASE,,audit,\"\n",
    ),
    (
      "amendments.csv",
      "contract,kind,signed,ends,\"notes\nLEASE,renewal,2010-01-04,2090-01-31,\"\n",
    ),
  )

  with_approved_batch(() => {
    write_file("register/{name}", text)
    expect refusal_of(each("run 1", "holds", "propose")).contains(name) and has_file("lease/1")
  })
}

test "a heading may have two lines" with scenarios {
  with_approved_batch(() => {
    write_file(
      "register/holds.csv",
      "hold,contract,released,reason,\"Date\nreceived\"\nH1,LEASE,,dispute,2020-01-01\n",
    )
    expect output_of("holds")
      == "Holds in force: 1\n\nHold \"H1\" covers (1):\n  \"LEASE\" in \"lease\": found\n"
  })
}
