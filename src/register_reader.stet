// Builds the contracts and the holds from the rows, one at a time, and collects the mistakes.
part of register

type Reader {
  periods: Map<Text, Retention> = Map(),
  drafts: Map<Text, Draft> = Map(),
  holds: List<Hold> = [],
  mistakes: List<Text> = [],
}
  claim every id, draft in @drafts { draft.contract.id == id and not id.is_empty() }

fn Reader.refuse(edit self, place: Str, mistake: Str) { @mistakes.push("{place}: {mistake}") }

fn Reader.add_period(edit self, place: Str, row: RetentionRow) {
  period = period_of(row)
    else return @refuse(place, "write a period as \"7 years\", \"18 months\" or \"permanent\"")
  if row.category.is_empty() { return @refuse(place, "the category is blank") }
  if @periods.get_or_insert(row.category, period) != period {
    @refuse(place, "{quoted(row.category)} already has another period")
  }
}

fn Reader.add_contract(edit self, place: Str, row: ContractRow) {
  claim @has_contract(row)
  claim every earlier: ContractRow {
    if (old self).has_contract(earlier) { @has_contract(earlier) }
  }

  if row.contract.is_empty() { return @refuse(place, "the contract is blank") }
  folder = row.folder.trim_suffix("/")
  if not is_below_archive(folder) {
    @refuse(place, "{quoted(row.folder)} isn't a path below the archive, such as acme/2015")
  }

  starts = Date.parse(row.starts)
  if starts is none and not row.starts.is_empty() {
    @refuse(place, "the start date is neither blank nor YYYY-MM-DD")
  }

  terms = Terms { retention: @periods.get(row.category), starts }
  contract = Contract {
    id: row.contract,
    order: @drafts.size,
    folder,
    category: row.category,
    terms,
  }

  first = Draft { contract, parent: row.parent, place }
  edit draft = @drafts.get_or_insert(row.contract, first)
  if counterparty_in(row.counterparty) is some(name) { draft.contract.counterparties.push(name) }
  match real_date(row.ends) {
    some(end) => draft.contract.terms.ends.push(end)
    none => {
      missing = MissingDate { place, has_placeholder: is_placeholder(row.ends) }
      draft.contract.terms.missing_dates.push(missing)
    }
  }

  is_same = draft.contract.folder == folder
    and draft.contract.terms.starts == starts
    and draft.contract.category == row.category
    and draft.parent == row.parent
  if not is_same {
    @refuse(place, "{quoted(row.contract)} has other details on {draft.place}")
  }
}

fn Reader.add_amendment(edit self, place: Str, row: AmendmentRow) {
  claim every earlier: ContractRow {
    if (old self).has_contract(earlier) { @has_contract(earlier) }
  }

  claim every lines: List<(Text, ContractRow)> {
    if (old self).has_own_counterparties(lines) { @has_own_counterparties(lines) }
  }

  kind = kind_of(row) else return @refuse(place, "the kind is neither renewal nor amendment")
  edit draft = @drafts.get(row.contract) else return @refuse(place, not_listed(row.contract))
  match (real_date(row.signed), real_date(row.ends)) {
    (some(signed), some(ends)) =>
      draft.contract.terms.amendments.push(Amendment { kind, signed, ends })
    else => {
      has_placeholder = is_placeholder(row.signed) or is_placeholder(row.ends)
      draft.contract.terms.missing_dates.push(MissingDate { place, has_placeholder })
    }
  }
}

fn Reader.add_hold(edit self, place: Str, row: HoldRow) {
  if Date.parse(row.released) is none and not row.released.is_empty() {
    return @refuse(place, "the release date is neither blank nor YYYY-MM-DD")
  }

  scope = scope_of(row)
    else return @refuse(place, "give either a contract, or a counterparty, a category or both")
  if @unknown_name(row) is some(mistake) { return @refuse(place, mistake) }
  @holds.push(Hold { id: row.hold, scope, released: real_date(row.released), reason: row.reason })
}

// A mistyped hold would protect nothing.
fn Reader.unknown_name(self, row: HoldRow) -> Text? {
  if not row.contract.is_empty() and not @drafts.has(row.contract) {
    return not_listed(row.contract)
  }

  if not row.category.is_empty() and not @periods.has(row.category) {
    return "the category {quoted(row.category)} isn't in retention.csv"
  }

  name = try counterparty_in(row.counterparty)
  if @drafts.any((_, draft) => draft.contract.has_counterparty(name)) { return none }
  "no counterparty in contracts.csv contains {quoted(row.counterparty)}"
}

// The rest is only for the proof of `parse`.

spec fn Reader.has_own_counterparties(self, lines: [(Text, ContractRow)]) -> Bool {
  opaque
  every _, draft in @drafts { has_own_counterparties(draft.contract, lines) }
}

spec fn Reader.has_contract(self, row: ContractRow) -> Bool {
  opaque
  not @mistakes.is_empty()
    or (@drafts.get(row.contract) is some(draft)
      and has_details(draft.contract, row)
      and draft.parent == row.parent)
}

// These four say that the reader has taken in each of the lines, unless it has found a mistake.
spec fn Reader.has_periods(self, lines: [(Text, RetentionRow)]) -> Bool {
  are_copied = every _, draft in @drafts {
    draft.contract.terms.retention == @periods.get(draft.contract.category)
  }

  are_copied
    and (not @mistakes.is_empty() or every line in lines {
      @periods.has(line.1.category) and @periods.get(line.1.category) == period_of(line.1)
    })
}

spec fn Reader.has_contracts(self, lines: [(Text, ContractRow)]) -> Bool {
  every line in lines { @has_contract(line.1) }
}

spec fn Reader.has_amendments(self, lines: [(Text, AmendmentRow)]) -> Bool {
  not @mistakes.is_empty() or every line in lines {
    @drafts.get(line.1.contract) is some(draft) and has_amendment(draft.contract, line.1)
  }
}

spec fn Reader.has_holds(self, lines: [(Text, HoldRow)]) -> Bool {
  not @mistakes.is_empty()
    or (@holds.size == lines.size and every at, line in lines {
      (line.1.contract.is_empty() or @drafts.has(line.1.contract))
        and is_hold_of(@holds[at], line.1)
    })
}
