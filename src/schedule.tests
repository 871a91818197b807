import ./helpers { day }

fn today() -> Date { day("2027-01-07") }

table State | end: Str     | is_held: Bool {
  expired   | "2010-01-01" | false
  held      | "2010-01-01" | true
  running   | "2030-01-01" | false
  undated   | ""           | false
}

fn hold_on(contract: Str, released: Date?) -> Hold {
  Hold { id: "H", scope: :named(contract), released, reason: "" }
}

fn schedule_of(rows: [(State, Size?)]) -> Schedule {
  var contracts = List<Contract>(), family = Family.new(), holds = List<Hold>()
  for at, (state, parent) in rows {
    terms = Terms {
      retention: :months(12),
      ends: if state.end == "" { [] } else { [day(state.end)] },
    }

    if state.is_held { holds.push(hold_on("C{at}", released: none)) }
    contracts.push(Contract { id: "C{at}", order: at, folder: "c{at}", category: "sales", terms })
    family.add(parent)
  }

  Schedule.new(Register { contracts, family, holds }, today())
}

test "a hold lasts through the day of its release" {
  expect hold_on("A", released: today()).is_in_force(today())
  expect not hold_on("A", released: day("2027-01-06")).is_in_force(today())
}

test "a hold keeps what's under it and above it, but not what's beside it" {
  schedule = schedule_of([(:expired, none), (:held, 0), (:expired, 1), (:expired, 0)])
  expect schedule.reasons == [:needed_by(1), :held(1), :held(1), none]
}

test "a parent stays for a contract at any depth, and takes its date" {
  schedule = schedule_of([(:expired, none), (:expired, 0), (:running, 1)])
  expect schedule.reasons == [:needed_by(2), :needed_by(2), :not_expired]
  expect schedule.disposal_dates().all(date => date == :from(day("2031-01-02")))
}

test "a parent has no date while a contract under it has none" {
  schedule = schedule_of([(:expired, none), (:undated, 0), (:expired, 0)])
  expect schedule.reasons == [:needed_by(1), :not_expired, none]
  expect schedule.disposal_dates()[0] == :unknown(:no_end_date)
}

test "an expired contract needn't wait for its parent" {
  expect schedule_of([(:running, none), (:expired, 0)]).reasons == [:not_expired, none]
}

test "a parent's date is the latest under it, and a permanent one outlasts an unknown one" {
  (early, late) = (Disposal.from(day("2011-01-01")), Disposal.from(day("2031-01-01")))
  in_order: List<Disposal> = [early, late, :unknown(:no_end_date), :permanent]
  (first, second) = (each(0..4), each(0..4))
  expect later(in_order[first], in_order[second]) == in_order[max(first, second)]
}
