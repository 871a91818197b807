// Reads the register's four CSV files. A doubtful end date only keeps its own contract, but any
// other mistake refuses the whole register, since there's no telling which folder it was to keep.
import time { Date }
import ./cells {
  counterparty_in, is_below_archive, is_placeholder, kind_of, period_of, real_date, scope_of,
}
import ./display { quoted }
import ./failures { Mistakes }
import ./parentage { Draft, has_parent, is_listed, not_listed }
import ./schedule { Contract, Hold, Register }
import ./sheet { AmendmentRow, ContractRow, HoldRow, RetentionRow, Sheets, rows }
import ./terms { Amendment, MissingDate, Retention, Terms }

type Reader {
  periods: Map<Text, Retention> = Map(),
  drafts: Map<Text, Draft> = Map(),
  holds: List<Hold> = [],
  mistakes: List<Text> = [],
}
  claim every id, draft in @drafts { draft.contract.id == id and not id.is_empty() }

pub fn parse(sheets: Sheets) -> Register {
  // No row is lost or altered on the way from its sheet to its contract.
  claim if succeeds {
    any rows<ContractRow>(_, text) returned lines {
      text == sheets.contracts and every line in lines {
        is_listed(result, line.1.contract) and every at, contract in result.contracts {
          if contract.id == line.1.contract {
            has_details(contract, line.1)
              and has_parent(result.contracts, result.family, at, line.1.parent)
          }
        }
      }
    }
  }

  // No contract gets a counterparty that isn't its own, as that could take it out of a hold.
  claim if succeeds {
    any rows<ContractRow>(_, text) returned lines {
      text == sheets.contracts
        and every contract in result.contracts { has_own_counterparties(contract, lines) }
    }
  }

  claim if succeeds {
    any rows<AmendmentRow>(_, text) returned lines {
      text == sheets.amendments and every line in lines {
        is_listed(result, line.1.contract) and every contract in result.contracts {
          if contract.id == line.1.contract { has_amendment(contract, line.1) }
        }
      }
    }
  }

  claim if succeeds {
    any rows<HoldRow>(_, text) returned lines {
      text == sheets.holds and result.holds.size == lines.size and every at, line in lines {
        (line.1.contract.is_empty() or is_listed(result, line.1.contract))
          and is_hold_of(result.holds[at], line.1)
      }
    }
  }

  // A contract has the period of every row of retention.csv that names its category.
  claim if succeeds {
    any rows<RetentionRow>(_, text) returned kept {
      text == sheets.retention and every rows<ContractRow>(_, _) returned lines {
        every line in lines {
          every contract in result.contracts {
            if contract.id == line.1.contract {
              has_period(contract.terms.retention, line.1.category, kept)
            }
          }
        }
      }
    }
  }

  var reader = Reader {}
  periods = rows<RetentionRow>(:retention, sheets.retention)
  for at, (place, row) in periods {
    invariant reader.drafts.is_empty() and reader.has_periods(periods[..at])

    reader.add_period(place, row)
  }

  contracts = rows<ContractRow>(:contracts, sheets.contracts)
  for at, (place, row) in contracts {
    invariant reader.has_periods(periods) and reader.has_contracts(contracts[..at])
    invariant reader.has_own_counterparties(contracts)

    reader.add_contract(place, row)
  }

  amendments = rows<AmendmentRow>(:amendments, sheets.amendments)
  for at, (place, row) in amendments {
    invariant reader.has_periods(periods) and reader.has_contracts(contracts)
    invariant reader.has_own_counterparties(contracts) and reader.has_amendments(amendments[..at])

    reader.add_amendment(place, row)
  }

  holds = rows<HoldRow>(:holds, sheets.holds)
  for at, (place, row) in holds {
    invariant reader.has_periods(periods) and reader.has_contracts(contracts)
    invariant reader.has_own_counterparties(contracts)
    invariant reader.has_amendments(amendments) and reader.has_holds(holds[..at])

    reader.add_hold(place, row)
  }

  mistakes = reader.mistakes + parentage.unknown_parents(reader.drafts)
  if not mistakes.is_empty() { fail Mistakes { lines: mistakes } }
  register = Register { ..parentage.parents_first(reader.drafts), holds: reader.holds }
  overlaps = parentage.overlapping_folders(register)
  if not overlaps.is_empty() { fail Mistakes { lines: overlaps } }
  register
}

// What a cell means, in any column but `starts`. It's blank unless it has a date from 1971 on.
spec fn date_meant(cell: Str) -> Date? {
  if Date.parse(cell) is some(date) and date >= Date { year: 1971, month: 1, day: 1 } {
    date
  } else {
    none
  }
}

spec fn has_details(contract: Contract, row: ContractRow) -> Bool {
  contract.folder == row.folder.trim_suffix("/")
    and contract.category == row.category
    and (if counterparty_in(row.counterparty) is some(name) { contract.counterparties.has(name) })
    and contract.terms.starts == Date.parse(row.starts)
    and match date_meant(row.ends) {
      some(end) => contract.terms.ends.has(end)
      none => not contract.terms.missing_dates.is_empty()
    }
}

spec fn has_own_counterparties(contract: Contract, lines: [(Text, ContractRow)]) -> Bool {
  every name in contract.counterparties {
    any line in lines {
      line.1.contract == contract.id and counterparty_in(line.1.counterparty) == name
    }
  }
}

spec fn has_amendment(contract: Contract, row: AmendmentRow) -> Bool {
  (some(signed), some(ends)) = (date_meant(row.signed), date_meant(row.ends))
    else return not contract.terms.missing_dates.is_empty()
  any change in contract.terms.amendments {
    change.signed == signed and change.ends == ends and change.kind == kind_of(row)
  }
}

spec fn is_hold_of(hold: Hold, row: HoldRow) -> Bool {
  hold.id == row.hold and hold.released == date_meant(row.released) and match hold.scope {
    :named(id) =>
      id == row.contract and row.category.is_empty() and counterparty_in(row.counterparty) is none
    :matching(filter) => row.contract.is_empty()
      and filter.counterparty == counterparty_in(row.counterparty)
      and if row.category.is_empty() {
        filter.category is none
      } else {
        filter.category == row.category
      }
  }
}

spec fn has_period(retention: Retention?, category: Str, lines: [(Text, RetentionRow)]) -> Bool {
  every line in lines {
    if line.1.category == category { retention == period_of(line.1) }
  }
}

spec fn Reader.has_own_counterparties(self, lines: [(Text, ContractRow)]) -> Bool {
  opaque
  every _, draft in @drafts { has_own_counterparties(draft.contract, lines) }
}

spec fn Reader.has_contract(self, row: ContractRow) -> Bool {
  opaque
  not @mistakes.is_empty()
    or (@drafts.get(row.contract) is some(draft)
      and has_details(draft.contract, row)
      and draft.parent == row.parent)
}

// These four say that the reader has taken in each of the lines, unless it has found a mistake.
spec fn Reader.has_periods(self, lines: [(Text, RetentionRow)]) -> Bool {
  are_copied = every _, draft in @drafts {
    draft.contract.terms.retention == @periods.get(draft.contract.category)
  }

  are_copied
    and (not @mistakes.is_empty() or every line in lines {
      @periods.has(line.1.category) and @periods.get(line.1.category) == period_of(line.1)
    })
}

spec fn Reader.has_contracts(self, lines: [(Text, ContractRow)]) -> Bool {
  every line in lines { @has_contract(line.1) }
}

spec fn Reader.has_amendments(self, lines: [(Text, AmendmentRow)]) -> Bool {
  not @mistakes.is_empty() or every line in lines {
    @drafts.get(line.1.contract) is some(draft) and has_amendment(draft.contract, line.1)
  }
}

spec fn Reader.has_holds(self, lines: [(Text, HoldRow)]) -> Bool {
  not @mistakes.is_empty()
    or (@holds.size == lines.size and every at, line in lines {
      (line.1.contract.is_empty() or @drafts.has(line.1.contract))
        and is_hold_of(@holds[at], line.1)
    })
}

fn Reader.refuse(edit self, place: Str, mistake: Str) { @mistakes.push("{place}: {mistake}") }

fn Reader.add_period(edit self, place: Str, row: RetentionRow) {
  period = period_of(row)
    else return @refuse(place, "write a period as \"7 years\", \"18 months\" or \"permanent\"")
  if row.category.is_empty() { return @refuse(place, "the category is blank") }
  if @periods.get_or_insert(row.category, period) != period {
    @refuse(place, "{quoted(row.category)} already has another period")
  }
}

fn Reader.add_contract(edit self, place: Str, row: ContractRow) {
  claim @has_contract(row)
  claim every earlier: ContractRow {
    if (old self).has_contract(earlier) { @has_contract(earlier) }
  }

  if row.contract.is_empty() { return @refuse(place, "the contract is blank") }
  folder = row.folder.trim_suffix("/")
  if not is_below_archive(folder) {
    @refuse(place, "{quoted(row.folder)} isn't a path below the archive, such as acme/2015")
  }

  starts = Date.parse(row.starts)
  if starts is none and not row.starts.is_empty() {
    @refuse(place, "the start date is neither blank nor YYYY-MM-DD")
  }

  terms = Terms { retention: @periods.get(row.category), starts }
  contract = Contract {
    id: row.contract,
    order: @drafts.size,
    folder,
    category: row.category,
    terms,
  }

  first = Draft { contract, parent: row.parent, place }
  edit draft = @drafts.get_or_insert(row.contract, first)
  if counterparty_in(row.counterparty) is some(name) { draft.contract.counterparties.push(name) }
  match real_date(row.ends) {
    some(end) => draft.contract.terms.ends.push(end)
    none => {
      missing = MissingDate { place, has_placeholder: is_placeholder(row.ends) }
      draft.contract.terms.missing_dates.push(missing)
    }
  }

  is_same = draft.contract.folder == folder
    and draft.contract.terms.starts == starts
    and draft.contract.category == row.category
    and draft.parent == row.parent
  if not is_same {
    @refuse(place, "{quoted(row.contract)} has other details on {draft.place}")
  }
}

fn Reader.add_amendment(edit self, place: Str, row: AmendmentRow) {
  claim every earlier: ContractRow {
    if (old self).has_contract(earlier) { @has_contract(earlier) }
  }

  claim every lines: List<(Text, ContractRow)> {
    if (old self).has_own_counterparties(lines) { @has_own_counterparties(lines) }
  }

  kind = kind_of(row) else return @refuse(place, "the kind is neither renewal nor amendment")
  edit draft = @drafts.get(row.contract) else return @refuse(place, not_listed(row.contract))
  match (real_date(row.signed), real_date(row.ends)) {
    (some(signed), some(ends)) =>
      draft.contract.terms.amendments.push(Amendment { kind, signed, ends })
    else => {
      has_placeholder = is_placeholder(row.signed) or is_placeholder(row.ends)
      draft.contract.terms.missing_dates.push(MissingDate { place, has_placeholder })
    }
  }
}

fn Reader.add_hold(edit self, place: Str, row: HoldRow) {
  if Date.parse(row.released) is none and not row.released.is_empty() {
    return @refuse(place, "the release date is neither blank nor YYYY-MM-DD")
  }

  scope = scope_of(row)
    else return @refuse(place, "give either a contract, or a counterparty, a category or both")
  if @unknown_name(row) is some(mistake) { return @refuse(place, mistake) }
  @holds.push(Hold { id: row.hold, scope, released: real_date(row.released), reason: row.reason })
}

// A mistyped hold would protect nothing.
fn Reader.unknown_name(self, row: HoldRow) -> Text? {
  if not row.contract.is_empty() and not @drafts.has(row.contract) {
    return not_listed(row.contract)
  }

  if not row.category.is_empty() and not @periods.has(row.category) {
    return "the category {quoted(row.category)} isn't in retention.csv"
  }

  name = try counterparty_in(row.counterparty)
  if @drafts.any((_, draft) => draft.contract.has_counterparty(name)) { return none }
  "no counterparty in contracts.csv contains {quoted(row.counterparty)}"
}
