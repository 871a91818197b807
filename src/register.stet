// Reads the register's four CSV files. A doubtful end date only keeps its own contract, but any
// other mistake refuses the whole register, since there's no telling which folder it was to keep.
part register_reader

import time { Date }
import ./cells {
  counterparty_in, is_below_archive, is_placeholder, kind_of, period_of, real_date, scope_of,
}
import ./display { quoted }
import ./failures { Mistakes }
import ./parentage { Draft, has_parent, is_listed, not_listed }
import ./schedule { Contract, Hold, Register }
import ./sheet { AmendmentRow, ContractRow, HoldRow, RetentionRow, Sheets, rows }
import ./terms { Amendment, MissingDate, Retention, Terms }

pub fn parse(sheets: Sheets) -> Register {
  // No row is lost or altered on the way from its sheet to its contract.
  claim if succeeds {
    any rows<ContractRow>(_, text) returned lines {
      text == sheets.contracts and every line in lines {
        is_listed(result, line.1.contract) and every at, contract in result.contracts {
          if contract.id == line.1.contract {
            has_details(contract, line.1)
              and has_parent(result.contracts, result.family, at, line.1.parent)
          }
        }
      }
    }
  }

  // No contract gets a counterparty that isn't its own, as that could take it out of a hold.
  claim if succeeds {
    any rows<ContractRow>(_, text) returned lines {
      text == sheets.contracts
        and every contract in result.contracts { has_own_counterparties(contract, lines) }
    }
  }

  claim if succeeds {
    any rows<AmendmentRow>(_, text) returned lines {
      text == sheets.amendments and every line in lines {
        is_listed(result, line.1.contract) and every contract in result.contracts {
          if contract.id == line.1.contract { has_amendment(contract, line.1) }
        }
      }
    }
  }

  claim if succeeds {
    any rows<HoldRow>(_, text) returned lines {
      text == sheets.holds and result.holds.size == lines.size and every at, line in lines {
        (line.1.contract.is_empty() or is_listed(result, line.1.contract))
          and is_hold_of(result.holds[at], line.1)
      }
    }
  }

  // A contract has the period of every row of retention.csv that names its category.
  claim if succeeds {
    any rows<RetentionRow>(_, text) returned kept {
      text == sheets.retention and every rows<ContractRow>(_, _) returned lines {
        every line in lines {
          every contract in result.contracts {
            if contract.id == line.1.contract {
              has_period(contract.terms.retention, line.1.category, kept)
            }
          }
        }
      }
    }
  }

  var reader = Reader {}
  periods = rows<RetentionRow>(:retention, sheets.retention)
  for at, (place, row) in periods {
    invariant reader.drafts.is_empty() and reader.has_periods(periods[..at])

    reader.add_period(place, row)
  }

  contracts = rows<ContractRow>(:contracts, sheets.contracts)
  for at, (place, row) in contracts {
    invariant reader.has_periods(periods) and reader.has_contracts(contracts[..at])
    invariant reader.has_own_counterparties(contracts)

    reader.add_contract(place, row)
  }

  amendments = rows<AmendmentRow>(:amendments, sheets.amendments)
  for at, (place, row) in amendments {
    invariant reader.has_periods(periods) and reader.has_contracts(contracts)
    invariant reader.has_own_counterparties(contracts) and reader.has_amendments(amendments[..at])

    reader.add_amendment(place, row)
  }

  holds = rows<HoldRow>(:holds, sheets.holds)
  for at, (place, row) in holds {
    invariant reader.has_periods(periods) and reader.has_contracts(contracts)
    invariant reader.has_own_counterparties(contracts)
    invariant reader.has_amendments(amendments) and reader.has_holds(holds[..at])

    reader.add_hold(place, row)
  }

  mistakes = reader.mistakes + parentage.unknown_parents(reader.drafts)
  if not mistakes.is_empty() { fail Mistakes { lines: mistakes } }
  register = Register { ..parentage.parents_first(reader.drafts), holds: reader.holds }
  overlaps = parentage.overlapping_folders(register)
  if not overlaps.is_empty() { fail Mistakes { lines: overlaps } }
  register
}

// What a cell means, in any column but `starts`. It's blank unless it has a date from 1971 on.
spec fn date_meant(cell: Str) -> Date? {
  if Date.parse(cell) is some(date) and date >= Date { year: 1971, month: 1, day: 1 } {
    date
  } else {
    none
  }
}

spec fn has_details(contract: Contract, row: ContractRow) -> Bool {
  contract.folder == row.folder.trim_suffix("/")
    and contract.category == row.category
    and (if counterparty_in(row.counterparty) is some(name) { contract.counterparties.has(name) })
    and contract.terms.starts == Date.parse(row.starts)
    and match date_meant(row.ends) {
      some(end) => contract.terms.ends.has(end)
      none => not contract.terms.missing_dates.is_empty()
    }
}

spec fn has_own_counterparties(contract: Contract, lines: [(Text, ContractRow)]) -> Bool {
  every name in contract.counterparties {
    any line in lines {
      line.1.contract == contract.id and counterparty_in(line.1.counterparty) == name
    }
  }
}

spec fn has_amendment(contract: Contract, row: AmendmentRow) -> Bool {
  (some(signed), some(ends)) = (date_meant(row.signed), date_meant(row.ends))
    else return not contract.terms.missing_dates.is_empty()
  any change in contract.terms.amendments {
    change.signed == signed and change.ends == ends and change.kind == kind_of(row)
  }
}

spec fn is_hold_of(hold: Hold, row: HoldRow) -> Bool {
  hold.id == row.hold and hold.released == date_meant(row.released) and match hold.scope {
    :named(id) =>
      id == row.contract and row.category.is_empty() and counterparty_in(row.counterparty) is none
    :matching(filter) => row.contract.is_empty()
      and filter.counterparty == counterparty_in(row.counterparty)
      and if row.category.is_empty() {
        filter.category is none
      } else {
        filter.category == row.category
      }
  }
}

spec fn has_period(retention: Retention?, category: Str, lines: [(Text, RetentionRow)]) -> Bool {
  every line in lines {
    if line.1.category == category { retention == period_of(line.1) }
  }
}
