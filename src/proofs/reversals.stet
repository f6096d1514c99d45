// Which rows may be cancelled.
part of reversals

spec fn unmarked(row: Payment) -> Payment { Payment { ..row, is_cancelled: false } }

spec fn only_marks(before: [Payment], after: [Payment]) -> Bool {
  after.size == before.size
    and every at in 0..after.size { unmarked(after[at]) == unmarked(before[at]) }
}

spec fn takes_back(reversal: Payment, paycheck: Payment) -> Bool {
  reversal.kind is :regular | :thirteenth
    and reversal.period is not none
    and reversal.amount < 0
    and paycheck.kind == reversal.kind
    and paycheck.period == reversal.period
    and paycheck.amount.units + reversal.amount.units == 0
    and paycheck.paid_on <= reversal.paid_on
}

spec fn each_has_its_opposite(rows: [Payment]) -> Bool {
  every row in rows {
    not row.is_cancelled or any other in rows {
      other.is_cancelled and (takes_back(row, other) or takes_back(other, row))
    }
  }
}

spec fn cancelled_cents(row: Payment) -> Int {
  if row.is_cancelled { row.amount.units } else { 0 }
}
