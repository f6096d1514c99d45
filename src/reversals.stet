// Finds the paychecks that payroll took back in full.
import ./payments { Payment }

part proofs/reversals

// Marks each reversal that cancels a paycheck, and that paycheck. `rows` has one employee's
// payments as they're listed, in the file's order.
pub fn cancel(take rows: List<Payment>) -> List<Payment> {
  require rows.all(row => not row.is_cancelled)
  claim only_marks(old rows, result)
  claim each_has_its_opposite(result)

  // No cash goes missing, as it would if two reversals cancelled one paycheck.
  claim result.sum(cancelled_cents) == 0

  // Rows that could cancel each other come together, in the order that they were paid. A day's
  // paychecks come before its reversals, and other ties keep their order.
  dated = List.filled_by(rows.size, at => at).filter(at => rows[at].period is not none)
  order = dated.sorted_by(at => {
    row = rows[at]
    period = row.period else panic("these rows have periods")
    size = i128(row.amount.units).abs()
    (Int(row.kind), period.first, period.last, size, row.paid_on, row.amount < 0)
  })

  // So a row that one reversal passes over fits no later one.
  var earliest = 0
  for place, at in order {
    if rows[at].is_cancelled or not rows[at].is_reversal() { continue }
    while earliest < place and not can_cancel(rows[at], rows[order[earliest]]) { earliest += 1 }
    if earliest < place { mark_pair(edit rows, at, order[earliest]) }
  }

  rows
}

fn mark_pair(edit rows: List<Payment>, reversal: Int, paycheck: Int) {
  proved require 0 <= reversal < rows.size and 0 <= paycheck < rows.size
  proved require takes_back(rows[reversal], rows[paycheck])
  proved require not rows[reversal].is_cancelled and not rows[paycheck].is_cancelled
  claim only_marks(old rows, rows)
  claim if each_has_its_opposite(old rows) { each_has_its_opposite(rows) }
  claim rows.sum(cancelled_cents) == (old rows).sum(cancelled_cents)

  rows[paycheck].is_cancelled = true
  rows[reversal].is_cancelled = true
}

fn can_cancel(reversal: Payment, paycheck: Payment) -> Bool {
  not paycheck.is_cancelled
    and paycheck.kind == reversal.kind
    and paycheck.period == reversal.period
    and paycheck.amount > 0
    and -paycheck.amount == reversal.amount
    and paycheck.paid_on <= reversal.paid_on
}
