import ./fixtures { contract, employed, payment, span, timeline_of }
import ./timeline { Basis }

// The period that a thirteenth counts for, among the employee's others.
fn counted(period: Span, timeline: Timeline, others: [Span] = []) -> Span? {
  listed = Payment { paid_on: period.last, kind: :thirteenth, amount: 4000, period }
  widened(listed, timeline, (others + [period]).sorted_by(other => other.first)).period
}

test "only a period of up to 31 days, within one year and after its first day at work, is widened" {
  (period, is_widened) = each(
    (span("2026-12-01", "2026-12-31"), true),
    (span("2026-11-21", "2026-12-20"), true),
    (span("2026-12-26", "2026-12-26"), true),  // This is a Saturday.
    (span("2026-01-02", "2026-01-31"), true),
    (span("2026-11-30", "2026-12-31"), false),
    (span("2026-12-21", "2027-01-20"), false),
    (span("2026-01-01", "2026-01-31"), false),
  )
  expect counted(period, employed(:thirteen_month))
    == if is_widened { Span.of_year(2026) } else { period }
}

test "another thirteenth stops that just if it's listed for a day of the same year" {
  november = span("2026-11-01", "2026-11-30")
  (other, is_widened) = each(
    (span("2025-12-01", "2025-12-31"), true),
    (span("2027-01-01", "2027-12-31"), true),
    (span("2025-01-02", "2026-01-01"), false),
    (span("2026-06-01", "2026-06-30"), false),
    (span("2026-12-31", "2027-12-30"), false),
  )
  expect counted(november, employed(:thirteen_month), [Span.of_year(2024), other])
    == if is_widened { Span.of_year(2026) } else { november }
}

test "leave and other ways of being paid aren't earlier work under thirteen installments" {
  december = span("2019-12-01", "2019-12-31")
  (basis, is_on_leave, is_widened) = each(
    (Basis.thirteen_month, false, true),
    (Basis.thirteen_month, true, false),
    (Basis.monthly, false, false),
  )
  earlier = contract(span("2018-01-01", "2019-11-30"), basis)
  var timeline = timeline_of([earlier, contract(december, :thirteen_month)])
  if is_on_leave { timeline.add_leave(span("2019-01-01", "2019-11-30")) }
  expect counted(december, timeline) == if is_widened { Span.of_year(2019) } else { december }
}

test "no other kind of payment is widened" {
  kind = each(payments.Kind.regular, :back_pay, :overtime, :bonus)
  listed = payment("2026-12-31", kind, 4000, "2026-12-01", "2026-12-31")
  expect widened(listed, employed(:thirteen_month), [span("2026-12-01", "2026-12-31")]) == listed
}
