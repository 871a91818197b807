// When one contract ends, and when its own retention period is over.
import time { Date }

// A renewal can only extend a contract, while an amendment can also cut it short.
pub type AmendmentKind = renewal | amendment
pub data Amendment { kind: AmendmentKind, signed: Date, ends: Date }

pub type Months = Int where it >= 0
pub type Retention = months(Months) | permanent

// All that the register says about a contract's dates. The lists are in no particular order.
pub data Terms {
  retention: Retention?,  // none if its category has no period
  starts: Date? = none,
  ends: List<Date> = [],  // one for each row that lists the contract
  amendments: List<Amendment> = [],
  missing_dates: List<Text> = [],  // the places where a date is blank or unreadable
}

// Why a contract has no disposal date that can be trusted.
pub type Doubt =
  | missing_date(place: Text)
  | no_end_date
  | two_end_dates(Date, Date)
  | ends_before_start(Date)
  | signed_in_future(Amendment)
  | ends_before_signed(Amendment)
  | amended_twice_in_a_day(Amendment)
  | renewal_shortens(Amendment)
  | no_retention_period

// `from` has the first day on which the folder may go.
pub type Disposal = from(Date) | permanent | unknown(Doubt)

pub fn Terms.latest_amendment(self) -> Amendment? {
  @amendments.max_by(amendment => amendment.signed)
}

pub fn Terms.end_date(self) -> Date? {
  if @latest_amendment() is some(latest) { return latest.ends }
  @ends.first()
}

// Whether this is a renewal that ends earlier than the contract did when it was signed.
fn Terms.is_shortened_by(self, renewal: Amendment, original_end: Date) -> Bool {
  if renewal.kind is not :renewal { return false }
  earlier = @amendments.filter(amendment => amendment.signed < renewal.signed)
  renewal.ends < (earlier.max_by(amendment => amendment.signed)?.ends else original_end)
}

fn Terms.doubt_about(self, amendment: Amendment, original_end: Date, today: Date) -> Doubt? {
  if amendment.signed > today { return :signed_in_future(amendment) }
  if amendment.ends < amendment.signed { return :ends_before_signed(amendment) }
  if @starts is some(start) and amendment.ends < start { return :ends_before_start(amendment.ends) }
  if @amendments.any(other => other.signed == amendment.signed and other.ends != amendment.ends) {
    return :amended_twice_in_a_day(amendment)
  }

  if @is_shortened_by(amendment, original_end) { :renewal_shortens(amendment) } else { none }
}

// Returns the first thing that's missing or contradictory about the end date.
fn Terms.doubt(self, today: Date) -> Doubt? {
  if @missing_dates.first() is some(place) { return :missing_date(place) }
  original_end = @ends.first() else return :no_end_date
  if @ends.first_where(end => end != original_end) is some(other) {
    return :two_end_dates(original_end, other)
  }

  if @starts is some(start) and original_end < start { return :ends_before_start(original_end) }
  for amendment in @amendments {
    if @doubt_about(amendment, original_end, today) is some(doubt) { return doubt }
  }

  none
}

// A folder is kept through the last day of its period. A period that runs past the year 9999, as
// one does from the common placeholder 9999-12-31, never ends.
fn disposal_after(end: Date, retention: Retention) -> Disposal {
  :months(months) = retention else return :permanent
  last_day = end.plus_months(months) else return :permanent
  :from(last_day.plus_days(1) else return :permanent)
}

pub fn Terms.disposal(self, today: Date) -> Disposal {
  if @doubt(today) is some(doubt) { return :unknown(doubt) }
  end = @end_date() else return :unknown(:no_end_date)
  disposal_after(end, @retention else return :unknown(:no_retention_period))
}

pub fn Disposal.has_come(self, today: Date) -> Bool { self is :from(date) and date <= today }

pub fn Terms.is_expired(self, today: Date) -> Bool {
  // A date that's missing keeps the folder, and so do dates that disagree.
  claim if result { @missing_dates.is_empty() and not @ends.is_empty() }
  claim if result {
    every a in @ends {
      every b in @ends { a == b }
    }
  }

  claim if result {
    every a in @amendments {
      a.signed <= today and a.signed <= a.ends and every b in @amendments {
        if a.signed == b.signed { a.ends == b.ends }
      }
    }
  }

  // The whole period has run from the end date as last amended.
  claim if result and @amendments.is_empty() {
    every end in @ends { has_run(@retention, end, today) }
  }

  claim if result {
    every last in @amendments {
      if @amendments.all(other => other.signed <= last.signed) {
        has_run(@retention, last.ends, today)
      }
    }
  }

  @disposal(today).has_come(today)
}

// Counts calendar months by itself, so that it shares no date arithmetic with the code.
spec fn has_run(retention: Retention?, end: Date, today: Date) -> Bool {
  some(:months(months)) = retention else return false
  passed = (today.year - end.year) * 12 + today.month - end.month
  passed > months or (passed == months and today.day > end.day)
}

// Whether someone could think that the folder should be gone: the period has run from one of the
// end dates that it has ever had, or there's no telling.
pub fn Terms.looks_overdue(self, today: Date) -> Bool {
  if @disposal(today) is :unknown(_) { return true }
  retention = @retention else return true
  ends = @ends + @amendments.map(amendment => amendment.ends)
  ends.any(end => disposal_after(end, retention).has_come(today))
}
