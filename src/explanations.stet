// Puts the schedule's dates and reasons into words.
import ./display { quoted }
import ./schedule { Hold, Schedule }
import ./terms { Amendment, Disposal, Doubt, Retention, Terms, first_real_year }

fn amendment_text(amendment: Amendment) -> Text {
  "the {amendment.kind.name} signed on {amendment.signed}"
}

fn doubt_text(doubt: Doubt) -> Text {
  match doubt {
    :missing_date(missing) if missing.has_placeholder =>
      "a date on {missing.place} is before {first_real_year}, so it counts as blank"
    :missing_date(missing) => "a date on {missing.place} is blank or isn't YYYY-MM-DD"
    :no_end_date => "it has no end date"
    :two_end_dates(first, second) => "it's listed as ending on both {first} and {second}"
    :ends_before_start(end) => "its end date of {end} is before its start"
    :signed_in_future(change) => "{amendment_text(change)} is dated in the future"
    :ends_before_signed(change) => "{amendment_text(change)} ends it before that, on {change.ends}"
    :amended_twice_in_a_day(change) => "changes signed on {change.signed} give different end dates"
    :renewal_shortens(change) => "{amendment_text(change)} moves its end back to {change.ends}"
    :no_retention_period => "its category isn't in retention.csv"
  }
}

pub fn disposal_text(disposal: Disposal) -> Text {
  match disposal {
    :from(date) => "disposal date {date}"
    :permanent => "kept permanently"
    :unknown(_) => "no disposal date"
  }
}

fn retention_text(retention: Retention) -> Text {
  :months(months) = retention else return "permanent"
  if months % 12 == 0 { return (months / 12).with_noun("year", "years") }
  months.with_noun("month", "months")
}

// Says how the contract's own disposal date comes about, or why it has none.
pub fn basis(schedule: Schedule, at: Size) -> Text {
  terms = schedule.register.contracts[at].terms
  if terms.disposal(schedule.day) is :unknown(doubt) { return doubt_text(doubt) }
  (some(end), some(retention)) = (terms.end_date(), terms.retention)
    else panic("a contract with no doubt has an end date and a period")
  source = if terms.latest_amendment() is some(last) { " by {amendment_text(last)}" } else { "" }
  "end date {end}{source}, retention {retention_text(retention)}"
}

fn hold_text(schedule: Schedule, hold: Hold, held: Size) -> Text {
  reason = if hold.reason.is_empty() { "" } else { " ({quoted(hold.reason)})" }
  ground = if schedule.is_presumed(hold, held) { " since the counterparty is blank" } else { "" }
  "hold {quoted(hold.id)}{reason}{ground}"
}

fn holds_text(schedule: Schedule, at: Size, held: Size) -> Text {
  contract = schedule.register.contracts[held]
  var holds = Set<Text>()  // This keeps their order, and leaves out repeats.
  for row in schedule.hold_rows[held] {
    holds.add(hold_text(schedule, schedule.register.holds[row], held))
  }

  source = if held == at { "" } else { " on the agreement {quoted(contract.id)} above it" }
  "it's under {holds.keys().join(" and ")}{source}"
}

// Says why the register keeps a folder, or returns none if it's due.
pub fn why_kept(schedule: Schedule, at: Size) -> Text? {
  claim (result is none) == (schedule.reasons[at] is none)

  match try schedule.reasons[at] {
    :held(held) => holds_text(schedule, at, held)
    :not_expired => own_term_text(schedule, at)
    :needed_by(under) => {
      because = match schedule.reasons[under] {
        some(:held(held)) => holds_text(schedule, under, held)
        else => own_term_text(schedule, under)
      }

      "{quoted(schedule.register.contracts[under].id)} is under it and must stay: {because}"
    }
  }
}

fn own_term_text(schedule: Schedule, at: Size) -> Text {
  match schedule.register.contracts[at].terms.disposal(schedule.day) {
    :from(date) => "it isn't due until {date} ({basis(schedule, at)})"
    :permanent => "its period never ends ({basis(schedule, at)})"
    :unknown(doubt) => doubt_text(doubt)
  }
}
