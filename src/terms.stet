// When one contract ends, and when its own retention period is over. `day` is the day that it's
// judged by, which needn't be today.
import time { Date }

// A renewal can only extend a contract, while an amendment can also cut it short.
pub type AmendmentKind = renewal | amendment
pub data Amendment { kind: AmendmentKind, signed: Date, ends: Date }

pub type Months = Int where it >= 0
pub type Retention = months(Months) | permanent

// An earlier date is a placeholder, and counts as blank, unless it's a contract's start.
pub const first_real_year = 1971

// A row of the register that has a date that's blank, unreadable or a placeholder.
pub data MissingDate { place: Text, has_placeholder: Bool }

// All that the register says about a contract's dates. The lists are in no particular order.
pub data Terms {
  retention: Retention?,  // none if its category has no period
  starts: Date? = none,
  ends: List<Date> = [],  // one for each row that lists the contract
  amendments: List<Amendment> = [],
  missing_dates: List<MissingDate> = [],
}

// Why a contract has no disposal date that can be trusted.
pub type Doubt =
  | missing_date(MissingDate)
  | no_end_date
  | two_end_dates(Date, Date)
  | ends_before_start(Date)
  | signed_in_future(Amendment)
  | ends_before_signed(Amendment)
  | amended_twice_in_a_day(Amendment)
  | renewal_shortens(Amendment)
  | no_retention_period

// `from` has the first day on which the folder may go.
pub type Disposal = from(Date) | permanent | unknown(Doubt)

pub fn Terms.latest_amendment(self) -> Amendment? {
  @amendments.max_by(amendment => amendment.signed)
}

pub fn Terms.end_date(self) -> Date? {
  if @latest_amendment() is some(latest) { return latest.ends }
  @ends.first()
}

// Whether this is a renewal that ends earlier than the contract did when it was signed.
fn Terms.is_shortened_by(self, renewal: Amendment, original_end: Date) -> Bool {
  claim if result {
    renewal.kind is :renewal and @moves_end_back(renewal, original_end)
  }

  claim if @has_one_end_a_day() and renewal.kind is :renewal {
    if @moves_end_back(renewal, original_end) { result }
  }

  if renewal.kind is not :renewal { return false }
  earlier = @amendments.filter(amendment => amendment.signed < renewal.signed)
  renewal.ends < (earlier.max_by(amendment => amendment.signed)?.ends else original_end)
}

fn Terms.doubt_about(self, amendment: Amendment, original_end: Date, day: Date) -> Doubt? {
  claim if @is_credible(amendment, original_end, day) { result is none }
  claim if result is none { @agrees_with_its_day(amendment) }
  claim if result is none and @has_one_end_a_day() { @is_credible(amendment, original_end, day) }

  if amendment.signed > day { return :signed_in_future(amendment) }
  if amendment.ends < amendment.signed { return :ends_before_signed(amendment) }
  if @starts is some(start) and amendment.ends < start { return :ends_before_start(amendment.ends) }
  if @amendments.any(other => other.signed == amendment.signed and other.ends != amendment.ends) {
    return :amended_twice_in_a_day(amendment)
  }

  if @is_shortened_by(amendment, original_end) { :renewal_shortens(amendment) } else { none }
}

// Returns the first thing that's missing or contradictory about the end date.
fn Terms.doubt(self, day: Date) -> Doubt? {
  claim (result is none) == @is_consistent(day)

  if @missing_dates.first() is some(missing) { return :missing_date(missing) }
  original_end = @ends.first() else return :no_end_date
  if @ends.first_where(end => end != original_end) is some(other) {
    return :two_end_dates(original_end, other)
  }

  if @starts is some(start) and original_end < start { return :ends_before_start(original_end) }
  for amendment in @amendments {
    if @doubt_about(amendment, original_end, day) is some(doubt) { return doubt }
  }

  none
}

// A folder is kept through the last day of its period. A period that runs past the year 9999, as
// one does from the common placeholder 9999-12-31, never ends.
fn disposal_after(end: Date, retention: Retention) -> Disposal {
  claim result is not :unknown(_)
  claim every day: Date { result.has_come(day) == has_run(retention, end, day) }

  :months(months) = retention else return :permanent
  last_day = end.plus_months(months) else return :permanent
  :from(last_day.plus_days(1) else return :permanent)
}

pub fn Terms.disposal(self, day: Date) -> Disposal {
  if @doubt(day) is some(doubt) { return :unknown(doubt) }
  end = @end_date() else return :unknown(:no_end_date)
  disposal_after(end, @retention else return :unknown(:no_retention_period))
}

pub fn Disposal.has_come(self, day: Date) -> Bool { self is :from(date) and date <= day }

pub fn Terms.is_expired(self, day: Date) -> Bool {
  // A date that's missing keeps the folder, and so do dates that disagree.
  claim if result { @is_consistent(day) }

  // The whole period has run from the end date as last amended.
  claim if result { @is_period_over(day) }

  // Nothing else holds it back.
  claim if @is_consistent(day) and @is_period_over(day) { result }

  // Renewals never bring a disposal forward, in whatever order they're signed or listed.
  claim if result and @has_only_renewals() {
    every end in @ends { has_run(@retention, end, day) }
  }

  prove every renewal in @amendments {
    if @is_consistent(day) and @has_only_renewals() {
      every end in @ends { end <= renewal.ends }
    }
  } by {
    @renewals_extend_original(renewal, day)
  }

  @disposal(day).has_come(day)
}

spec fn Terms.has_only_renewals(self) -> Bool {
  every change in @amendments { change.kind is :renewal }
}

proof fn Terms.renewals_extend_original(self, renewal: Amendment, day: Date) {
  require @amendments.has(renewal)
  decreases (renewal.signed.year * 12 + renewal.signed.month) * 31 + renewal.signed.day
  claim if @is_consistent(day) and @has_only_renewals() {
    every end in @ends { end <= renewal.ends }
  }

  earlier = @amendments.filter(other => other.signed < renewal.signed)
  if earlier.max_by(other => other.signed) is some(previous) {
    @renewals_extend_original(previous, day)
  }
}

// No date is missing, and there's none of the contradictions that NOTES.md lists.
spec fn Terms.is_consistent(self, day: Date) -> Bool {
  original_end = @ends.first() else return false
  @missing_dates.is_empty()
    and @ends.all(end => end == original_end)
    and not @is_before_start(original_end)
    and every change in @amendments { @is_credible(change, original_end, day) }
}

spec fn Terms.is_before_start(self, end: Date) -> Bool { @starts is some(start) and end < start }

spec fn Terms.is_credible(self, change: Amendment, original_end: Date, day: Date) -> Bool {
  change.signed <= day
    and change.signed <= change.ends
    and not @is_before_start(change.ends)
    and not (change.kind is :renewal and @moves_end_back(change, original_end))
    and @agrees_with_its_day(change)
}

spec fn Terms.agrees_with_its_day(self, change: Amendment) -> Bool {
  every other in @amendments {
    if other.signed == change.signed { other.ends == change.ends }
  }
}

spec fn Terms.has_one_end_a_day(self) -> Bool {
  every change in @amendments { @agrees_with_its_day(change) }
}

// A change is compared with the last one before it, or if there's none, with the original end.
spec fn Terms.moves_end_back(self, change: Amendment, original_end: Date) -> Bool {
  if @amendments.all(other => change.signed <= other.signed) { return change.ends < original_end }
  any previous in @amendments {
    @is_last_before(previous, change.signed) and change.ends < previous.ends
  }
}

spec fn Terms.is_last_before(self, change: Amendment, day: Date) -> Bool {
  change.signed < day and every other in @amendments {
    if other.signed < day { other.signed <= change.signed }
  }
}

spec fn Terms.is_period_over(self, day: Date) -> Bool {
  if @amendments.is_empty() {
    return every end in @ends { has_run(@retention, end, day) }
  }

  every last in @amendments {
    if @amendments.all(other => other.signed <= last.signed) { has_run(@retention, last.ends, day) }
  }
}

// Counts calendar months by itself, so that it shares no date arithmetic with the code.
spec fn has_run(retention: Retention?, end: Date, day: Date) -> Bool {
  some(:months(months)) = retention else return false
  passed = (day.year - end.year) * 12 + day.month - end.month
  passed > months or (passed == months and day.day > end.day)
}

// Whether someone could think that the folder should be gone: the period has run from one of the
// end dates that it has ever had, or there's no telling.
pub fn Terms.looks_overdue(self, day: Date) -> Bool {
  claim result
    == (not @is_consistent(day)
      or @retention is none
      or (any end in @ends { has_run(@retention, end, day) })
      or any change in @amendments { has_run(@retention, change.ends, day) })

  // So a folder that's due, and stays after all, is among those that are explained.
  claim if @is_expired(day) { result }

  if @disposal(day) is :unknown(_) { return true }
  retention = @retention else return true
  ends = @ends + @amendments.map(amendment => amendment.ends)
  ends.any(end => disposal_after(end, retention).has_come(day))
}
