// Every id that has been used, what it was used for, and what came of that. None is ever forgotten,
// so after a crash a caller can send everything again without repeating an action, or undoing a
// newer setting with an older one.
import bytes { Bytes }
import ./commands { Order }
import ./reports { Outcome, Report }

pub data Record { order: Order, outcome: Outcome? = none }

// An id has no record if it was saved by a version that only kept ids.
pub type Ledger { pub readonly records: Map<Text, Record?> = Map() }

pub Ledger is Bytes

pub fn Ledger.new() -> Ledger { Ledger {} }

pub fn Ledger.of_bare_ids(ids: Set<Text>) -> Ledger {
  claim every id in ids { result.records.has(id) and result.records[id] is none }

  var ledger = Ledger.new()
  for id in ids { ledger.records[id] = none }
  ledger
}

pub fn Ledger.action_name(self, id: Str) -> Str? {
  if @records.get(id) is some(some(record)) and record.order.subject is :action(name) {
    name
  } else {
    none
  }
}

pub type Admission = new | duplicate(Outcome?) | different

// Says how an order stands to the one that has its id. If there's none, the id becomes its own.
pub fn Ledger.admit(edit self, id: Str, take order: Order) -> Admission {
  claim result == match (old @records).get(id) {
    none => :new
    some(none) => :duplicate(none)
    some(some(record)) => if record.order == order {
      :duplicate(record.outcome)
    } else {
      :different
    }
  }

  claim if result is :new {
    @records.get(id) is some(some(added)) and added == Record { order }
  } else {
    identical(self, old self)
  }

  claim every other: Text {
    other == id or @records.get(other) == (old @records).get(other)
  }

  used = @records.get(id) else {
    @records[id] = Record { order }
    return :new
  }

  record = used else return :duplicate(none)
  if record.order == order { :duplicate(record.outcome) } else { :different }
}

// Whether this has the ids and orders of the earlier one, apart from the instruments' names, and
// its outcomes, apart from those in `reports`.
pub spec fn Ledger.is_sequel_to(self, earlier: Ledger, reports: [Report]) -> Bool {
  (every id, _ in @records { earlier.records.has(id) }) and every id, was in earlier.records {
    @records.has(id)
      and @records[id]?.order.subject == was?.order.subject
      and @records[id]?.order.number == was?.order.number
      and (@records[id]?.outcome == was?.outcome
        or (@records[id]?.outcome is some(outcome) and reports.has(:outcome(id, outcome))))
  }
}

pub fn Ledger.rename_instrument(edit self, from: Str, to: Str) {
  claim @is_sequel_to(old self, [])

  for _, edit used in @records {
    if edit used is some(record) and record.order.instrument == from {
      record.order.instrument = to
    }
  }
}

// Whether the command has an outcome on record, if this report gives it one and it has a record.
pub spec fn Ledger.has_noted(self, report: Report) -> Bool {
  if report is :outcome(id, _) and @records.get(id) is some(some(record)) {
    record.outcome is not none
  } else {
    true
  }
}

pub fn Ledger.note_outcomes(edit self, reports: [Report]) {
  // An id keeps its order, and can only get an outcome that was reported under that id.
  claim every id, earlier in old @records {
    @records.has(id)
      and @records[id]?.order == earlier?.order
      and (@records[id]?.outcome == earlier?.outcome
        or (@records[id]?.outcome is some(outcome) and reports.has(:outcome(id, outcome))))
  }

  claim every report in reports { @has_noted(report) }

  for report in reports {
    :outcome(id, outcome) = report else continue
    if edit @records[id] is some(record) { record.outcome = outcome }
  }
}
