// Lays out the results as text.
import csv
import unicode
import ./adjustments { Adjustment, Reason }
import ./bridges { Line }
import ./payments { Money, Payment }
import ./records { AverageHours, Record, RecordId }

// A table of records, with a row for each.
pub type RateList { columns: List<Column>, guarding: Guarding, rows: List<Summary> = [] }

// The columns that can follow a record's id. In CSV, each is headed by its name.
table Column    | heading: Str {
  cash_paid     | "Cash paid"
  paydays       | "Paydays"
  annual_rate   | "Annual rate"
  hourly_rate   | "Per hour"
  unmatched_pay | "Unmatched pay"
  missing_pay   | "Missing pay"
  over_agreed   | "Over agreed"
}

// Which rows of CSV are guarded against running as a formula in a spreadsheet. Guarding quotes all
// of a row that has a negative amount, and on agreed pay those are common.
type Guarding = every_row | unsafe_ids

// It has a figure for each of its list's columns.
data Summary { id: RecordId, figures: List<Figure> }

type Figure = count(Int) | amount(Money?)

pub fn RateList.new(on_agreed_pay: Bool) -> RateList {
  if on_agreed_pay {
    RateList { columns: Column.all, guarding: :unsafe_ids }
  } else {
    columns = Column.all.filter(column => column is not :over_agreed)
    RateList { columns, guarding: :every_row }
  }
}

pub fn RateList.add(edit self, record: Record) {
  steps = adjustments.from_rate_to_cash(record, record.rate else 0)
  figures = @columns.map(column => column.figure(record, steps))
  @rows.push(Summary { id: record.id(), figures })
}

fn Column.figure(self, record: Record, steps: [Adjustment]) -> Figure {
  match self {
    :cash_paid => :amount(record.cash())
    :paydays => :count(record.paydays())
    :annual_rate => :amount(record.rate)
    :hourly_rate => :amount(record.hourly_rate())
    :unmatched_pay => :amount(amount_for(:unmatched_pay, steps))
    :missing_pay => :amount(record.rate.map(_ => -amount_for(:missing_pay, steps)))
    :over_agreed => :amount(record.rate.map(_ => amount_for(:over_agreed, steps)))
  }
}

pub fn RateList.as_table(self) -> Text {
  var rows: List<List<Text>> = [["Record"]]
  for column in @columns { rows[0].push(column.heading) }
  for row in @rows {
    rows.push([row.id.text()] + row.figures.map(figure => figure.for_table()))
  }

  unicode.format_table(rows, [:left, :right, :right, :right, :right, :right, :right, :right])
}

fn Figure.for_table(self) -> Text {
  match self {
    :count(count) => "{count}"
    :amount(amount) => money(amount)
  }
}

pub fn RateList.as_csv(self) -> Text {
  var text = "employee,year,{@columns.map(column => column.name).join(",")}\n"
  var guard = csv.Writer.for_people(',', line_ending: :lf)
  var cells = List<Text>()
  for row in @rows {
    cells.clear()
    cells.push(row.id.employee)
    cells.push("{row.id.year}")
    for figure in row.figures { cells.push(figure.for_csv()) }
    if @guarding is :unsafe_ids and is_safe(row.id.employee, edit guard) {
      csv.add_exact_row(edit text, cells, ',', :lf)
    } else {
      text.add(guarded_row(cells, edit guard))
    }
  }

  text
}

fn Figure.for_csv(self) -> Text {
  match self {
    :count(count) => "{count}"
    :amount(some(amount)) => amount.text()
    :amount(none) => ""
  }
}

// Whether a spreadsheet can be given the cell as it is.
fn is_safe(cell: Str, edit guard: csv.Writer) -> Bool {
  guard.write_cell(cell)
  guard.take_text() == "{cell}\n"
}

// The cells are an id and then numbers. A ' goes before a number that a spreadsheet would round,
// but not before an id such as e1042, since that would spoil lookups by it.
fn guarded_row(cells: [Text], edit guard: csv.Writer) -> Text {
  formats = List.filled_by(cells.size, at => {
    if at == 0 { csv.ColumnFormat.general } else { csv.ColumnFormat.of_exact_number(cells[at]) }
  })

  guard.write_row_with_nulls(cells, nulls: [], kinds: formats)
  guard.take_text()
}

fn amount_for(reason: Reason, steps: [Adjustment]) -> Money { steps[Int(reason)].amount }

// One record's steps from rate to cash, and the payments behind them.
pub fn statement(record: Record) -> Text {
  var rows: List<List<Text>> = [["", "{record.id()}"], ["Annual rate", money(record.rate)]]
  for step in adjustments.from_rate_to_cash(record, record.rate else 0) {
    if step.amount != 0 { rows.push([step.reason.label, signed(step.amount)]) }
  }

  rows.push(["Cash paid", money(record.cash())])
  note = if record.rate is none {
    "\n{no_rate("record")}, so its time has no value here.\n"
  } else {
    ""
  }

  "{unicode.format_table(rows, [:left, :right])}{note}\n{payment_table(record)}"
}

fn payment_table(record: Record) -> Text {
  var rows: List<List<Text>> = [
    ["Paid on", "Kind", "Period", "Amount", "Paid in {record.year}", "Earned in {record.year}"],
  ]
  if record.is_on_agreed_pay() { rows[0].push("Agreed") }
  for payment in record.employee.payments {
    if not record.involves(payment) { continue }
    var cells: List<Text> = [
      "{payment.paid_on}",
      payment.kind.name,
      if payment.period is some(period) { "{period.first} to {period.last}" } else { "not given" },
      money(payment.amount),
      money(record.paid(payment)),
      earned_cell(record, payment),
    ]
    if record.is_on_agreed_pay() { cells.push(money(record.agreed_amount(payment))) }
    rows.push(cells)
  }

  unicode.format_table(rows, [:left, :left, :left, :right, :right, :right, :right])
}

fn earned_cell(record: Record, payment: Payment) -> Text {
  if payment.is_cancelled { return "reversed" }
  if record.earned(payment) is some(earned) { money(earned) } else { "unmatched" }
}

pub fn bridge(from: Record, to: Record) -> Text {
  var rows: List<List<Text>> = [["", "{from.id()}", "{to.id()}", "Difference"]]
  for line in bridges.bridge(from, to) { rows.push(bridge_row(line)) }
  rows.push(["Cash paid", money(from.cash()), money(to.cash()), signed(to.cash() - from.cash())])
  "{unicode.format_table(rows, [:left, :right, :right, :right])}\n{verdict(from, to)}"
}

fn bridge_row(line: Line) -> List<Text> {
  difference = signed(line.difference())
  match line.cause {
    :annual_rate => ["Annual rate", money(line.from), money(line.to), difference]
    :adjustment(reason) => [reason.label, signed(line.from), signed(line.to), difference]
  }
}

// Says in words what the real difference in pay is.
fn verdict(from: Record, to: Record) -> Text {
  borrowed = "so the other's is used.\nThe rates can't be compared.\n"
  match (from.rate, to.rate) {
    (some(before), some(after)) =>
      rate_change(before, after) + week_change(from, to, before, after - before)
    (none, some(_)) => "{no_rate("first record")}, {borrowed}"
    (some(_), none) => "{no_rate("second record")}, {borrowed}"
    (none, none) =>
      "Neither record has a paycheck to give it a rate, so their time has no value here.\n"
  }
}

fn rate_change(before: Money, after: Money) -> Text {
  if before == after { return "The annual rate is the same.\n" }

  gap = (after - before).abs()
  percent = if before > 0 and gap.mul_div_decimal(Money(100), before, :half_even) is some(share) {
    " ({share}%)"
  } else {
    ""
  }

  "The annual rate is {money(gap)}{percent} {if after > before { "higher" } else { "lower" }}.\n"
}

fn week_change(from: Record, to: Record, rate: Money, rate_gap: Money) -> Text {
  (some(before), some(after)) = (from.full_time_week(), to.full_time_week()) else {
    panic("a record with a rate has a full-time week")
  }

  if before == after { return "" }
  effect = bridges.effect_of_week(rate, before, after)
  "A full-time week of {hours(after)} hours against {hours(before)} accounts for {signed(effect)}, and pay per hour for {signed(rate_gap - effect)}.\n"
}

fn hours(week: AverageHours) -> Text {
  rounded = week.round(2, :half_even) else panic("a week has at most 168 hours")
  rounded.text().without_trailing_zeros()
}

fn no_rate(record: Str) -> Text { "The {record} has no paycheck to give it a rate" }

fn signed(amount: Money) -> Text {
  if amount > 0 { "+{money(amount)}" } else { money(amount) }
}

fn money(amount: Money?) -> Text {
  if amount is some(known) { known.text().with_commas() } else { "n/a" }
}
