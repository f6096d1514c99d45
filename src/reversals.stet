// Finds the paychecks that payroll took back in full.
import ./payments { Payment }

pub fn is_reversal(payment: Payment) -> Bool {
  payment.kind.is_paycheck and payment.period is not none and payment.amount < 0
}

// Marks each reversal that cancels a paycheck, and that paycheck. `rows` has one employee's
// payments as they're listed, in the file's order.
pub fn cancel(take rows: List<Payment>) -> List<Payment> {
  // Rows that could cancel each other come together, in the order that they were paid. A day's
  // paychecks come before its reversals, and other ties keep their order.
  dated = List.filled_by(rows.size, at => at).filter(at => rows[at].period is not none)
  order = dated.sorted_by(at => {
    row = rows[at]
    period = row.period else panic("these rows have periods")
    size = i128(row.amount.units).abs()
    (Int(row.kind), period.first, period.last, size, row.paid_on, row.amount < 0)
  })

  // So a row that one reversal passes over fits no later one.
  var earliest = 0
  for place, at in order {
    if not is_reversal(rows[at]) { continue }
    while earliest < place and not can_cancel(rows[at], rows[order[earliest]]) { earliest += 1 }
    if earliest == place { continue }

    rows[order[earliest]].is_cancelled = true
    rows[at].is_cancelled = true
  }

  rows
}

fn can_cancel(reversal: Payment, paycheck: Payment) -> Bool {
  not paycheck.is_cancelled
    and paycheck.kind == reversal.kind
    and paycheck.period == reversal.period
    and paycheck.amount > 0
    and -paycheck.amount == reversal.amount
    and paycheck.paid_on <= reversal.paid_on
}
