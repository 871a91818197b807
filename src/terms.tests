import ./helpers { day }

fn today() -> Date { day("2027-01-07") }

fn change(kind: AmendmentKind, signed: Str, ends: Str) -> Amendment {
  Amendment { kind, signed: day(signed), ends: day(ends) }
}

// A contract that's kept for five years.
fn ending(end: Str, take amendments: List<Amendment> = []) -> Terms {
  Terms { retention: :months(60), ends: [day(end)], amendments }
}

test "a folder is kept through the last day of its period" {
  expect ending("2022-01-06").disposal(today()) == :from(today())
  expect ending("2022-01-06").is_expired(today())
  expect not ending("2022-01-07").is_expired(today())
  expect ending("2020-02-29").disposal(today()) == :from(day("2025-03-01"))
}

test "some periods never end" {
  expect ending("9999-12-31").disposal(today()) == :permanent
  expect ending("9994-12-31").disposal(today()) == :permanent
  retention: Retention = each(:permanent, :months(Int.max_value()))
  expect Terms { ..ending("2000-01-01"), retention }.disposal(today()) == :permanent
}

test "the latest amendment sets the end date, in whatever order they're listed" {
  var amendments: List<Amendment> = [
    change(:amendment, "2012-01-01", "2014-12-31"),
    change(:renewal, "2014-06-01", "2016-12-31"),
  ]

  if each(false, true) { amendments.reverse() }
  expect ending("2030-12-31", amendments).disposal(today()) == :from(day("2022-01-01"))
}

test "a renewed contract looks overdue, and isn't" {
  renewed = ending("2015-12-31", [change(:renewal, "2015-11-01", "2025-12-31")])
  expect renewed.looks_overdue(today()) and not renewed.is_expired(today())
  expect not ending("2025-12-31").looks_overdue(today())
}

fn doubt_of(terms: Terms) -> Doubt? {
  :unknown(doubt) = terms.disposal(today()) else return none
  expect terms.looks_overdue(today()) and not terms.is_expired(today())
  doubt
}

test "a missing date or period gives no disposal date" {
  plain = ending("2010-12-31")
  expect doubt_of(Terms { ..plain, ends: [] }) == :no_end_date
  missing = MissingDate { place: "line 2", has_placeholder: each(false, true) }
  expect doubt_of(Terms { ..plain, missing_dates: [missing] }) == :missing_date(missing)
  expect doubt_of(Terms { ..plain, retention: none }) == :no_retention_period
}

test "rows that contradict each other give no disposal date" {
  (early, late) = (day("2010-12-31"), day("2011-12-31"))
  plain = ending("2010-12-31")
  expect doubt_of(Terms { ..plain, ends: [early, early] }) is none
  expect doubt_of(Terms { ..plain, ends: [early, late] }) == :two_end_dates(early, late)
  expect doubt_of(Terms { ..plain, starts: late }) == :ends_before_start(early)
}

test "amendments that contradict the contract give no disposal date" {
  future = change(:amendment, "2027-01-08", "2027-02-01")
  expect doubt_of(ending("2010-12-31", [future])) == :signed_in_future(future)

  backdated = change(:amendment, "2024-01-01", "2015-01-01")
  expect doubt_of(ending("2030-12-31", [backdated])) == :ends_before_signed(backdated)

  shorter = change(:renewal, "2009-01-01", "2010-06-30")
  expect doubt_of(ending("2010-12-31", [shorter])) == :renewal_shortens(shorter)

  longer = change(:renewal, "2008-01-01", "2012-12-31")
  expect doubt_of(ending("2008-12-31", [shorter, longer])) == :renewal_shortens(shorter)

  same_day = change(:amendment, "2008-01-01", "2011-12-31")
  expect doubt_of(ending("2008-12-31", [longer, same_day])) == :amended_twice_in_a_day(longer)

  not_started = Terms { ..ending("2015-12-31", [same_day]), starts: day("2012-01-01") }
  expect doubt_of(not_started) == :ends_before_start(same_day.ends)
}

test "dates that only touch aren't a contradiction" {
  one_day = Terms { ..ending("2010-12-31"), starts: day("2010-12-31") }
  expect doubt_of(one_day) is none
  expect doubt_of(ending("2010-12-31", [change(:renewal, "2010-12-31", "2010-12-31")])) is none
  expect doubt_of(ending("2030-12-31", [change(:amendment, "2027-01-07", "2027-01-07")])) is none
}

test "a renewal is compared with the end as amended, and not with an earlier one" {
  cut = change(:amendment, "2005-01-01", "2008-12-31")
  renewal = change(:renewal, "2008-06-01", "2009-12-31")
  expect ending("2030-12-31", [renewal, cut]).disposal(today()) == :from(day("2015-01-01"))
}
