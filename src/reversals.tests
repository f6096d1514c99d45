import ./fixtures { after, date, payment, span }
import ./payments { Kind, Money }

fn march(paid_on: Str, amount: Money, kind: Kind = :regular) -> Payment {
  payment(paid_on, kind, amount, "2026-03-01", "2026-03-31")
}

fn cancelled(rows: List<Payment>) -> List<Bool> { cancel(rows).map(row => row.is_cancelled) }

test "a reversal cancels a paycheck from that day or earlier, wherever it's listed" {
  kind = each(Kind.regular, Kind.thirteenth)
  paycheck = march("2026-03-31", 5500, kind)
  reversal = march(each("2026-03-31", "2027-01-04"), -5500, kind)
  expect cancelled([paycheck, reversal]) == [true, true]
  expect cancelled([reversal, paycheck]) == [true, true]
}

test "a row that differs in kind, period or amount, or comes too early, cancels nothing" {
  other = each(
    march("2026-04-02", -5500, :thirteenth),
    march("2026-04-02", -5499.99),
    march("2026-04-02", Money.units(Int.min_value())),
    march("2026-03-30", -5500),
    payment("2026-04-02", :regular, -5500, "2026-03-02", "2026-03-31"),
    payment("2026-04-02", :regular, -5500, "2026-03-01", "2026-03-30"),
  )
  expect cancelled([march("2026-03-31", 5500), other]) == [false, false]
}

test "only a paycheck with a period and an amount is cancelled" {
  row = each(
    march("2026-03-31", 100, :back_pay),
    march("2026-03-31", 100, :overtime),
    march("2026-03-31", 100, :bonus),
    march("2026-03-31", 0),
    Payment { ..march("2026-03-31", 100), period: none },
  )
  expect cancelled([row, Payment { ..row, amount: -row.amount }]) == [false, false]
}

test "the earliest paid go first, and then the first in the file" {
  (early, late) = (march("2026-03-31", 5000), march("2026-04-01", 5000))
  (first, second) = (march("2026-04-02", -5000), march("2026-04-03", -5000))
  expect cancelled([late, early, early, first]) == [false, true, false, true]
  expect cancelled([second, first, first, early]) == [false, true, false, true]
}

// A slow model of `cancel`. In the order that they were paid, each reversal cancels the earliest
// paid row that fits it and is left.
fn cancelled_by_search(rows: [Payment]) -> List<Bool> {
  by_pay_date = List.filled_by(rows.size, at => at).sorted_by(at => (rows[at].paid_on, at))
  var gone = List.filled(rows.size, false)
  for at in by_pay_date {
    row = rows[at]
    if row.kind is not :regular | :thirteenth or row.period is none or row.amount >= 0 { continue }
    found = by_pay_date.first_where(other => {
      not gone[other]
        and rows[other].kind == row.kind
        and rows[other].period == row.period
        and rows[other].amount == -row.amount
        and rows[other].paid_on <= row.paid_on
    }) else continue

    gone[found] = true
    gone[at] = true
  }

  gone
}

// With so few choices, drawn rows often fit each other.
type Choice = Int where 0 <= it <= 5

data Drawn { day: Choice, kind: Choice, amount: Choice, period: Choice }

fn Drawn.row(self) -> Payment {
  kinds = [Kind.regular, Kind.regular, Kind.regular, Kind.regular, Kind.thirteenth, Kind.back_pay]
  amounts: [Money; 6] = [100, -100, 100, -100, 200, -200]
  Payment {
    paid_on: after(date("2026-03-30"), @day),
    kind: kinds[@kind],
    amount: amounts[@amount],
    period: match @period {
      0..=2 => span("2026-03-31", "2026-03-31")
      3 => span("2026-03-01", "2026-03-31")
      4 => span("2026-03-31", "2026-04-30")
      else => none
    },
  }
}

test "the rows that are cancelled are those that a plain search finds" (drawn: [Drawn; 24]) {
  rows = drawn.map(one => one.row())
  expect cancelled(rows) == cancelled_by_search(rows)
}
