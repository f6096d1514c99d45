// Lays out the results as text.
import csv
import time { Year }
import unicode
import ./adjustments { Adjustment, Reason }
import ./bridges { Line }
import ./payments { Money, Payment }
import ./records { AverageHours, Record, RecordId }

// A table of records, with a row for each.
pub type RateList { on_agreed_pay: Bool, rows: List<Summary> = [] }

data Summary {
  employee: Text,
  year: Year,
  cash_paid: Money,
  paydays: Int,
  annual_rate: Money?,
  hourly_rate: Money?,
  unmatched_pay: Money,
  missing_pay: Money?,
  over_agreed: Money?,  // This column is only listed on agreed pay.
}

Summary is csv.Csv

pub fn RateList.new(on_agreed_pay: Bool) -> RateList { RateList { on_agreed_pay } }

pub fn RateList.add(edit self, record: Record) {
  steps = adjustments.from_rate_to_cash(record, record.rate else 0)
  @rows.push(Summary {
    employee: record.name,
    year: record.year,
    cash_paid: record.cash(),
    paydays: record.paydays(),
    annual_rate: record.rate,
    hourly_rate: record.hourly_rate(),
    unmatched_pay: amount_for(:unmatched_pay, steps),
    missing_pay: record.rate.map(_ => -amount_for(:missing_pay, steps)),
    over_agreed: if @on_agreed_pay and record.rate is not none {
      amount_for(:over_agreed, steps)
    } else {
      none
    },
  })
}

pub fn RateList.as_table(self) -> Text {
  var rows: List<List<Text>> = [
    ["Record", "Cash paid", "Paydays", "Annual rate", "Per hour", "Unmatched pay", "Missing pay"],
  ]
  if @on_agreed_pay { rows[0].push("Over agreed") }
  for row in @rows {
    var cells: List<Text> = [
      "{RecordId { employee: row.employee, year: row.year }}",
      money(row.cash_paid),
      "{row.paydays}",
      money(row.annual_rate),
      money(row.hourly_rate),
      money(row.unmatched_pay),
      money(row.missing_pay),
    ]
    if @on_agreed_pay { cells.push(money(row.over_agreed)) }
    rows.push(cells)
  }

  unicode.format_table(rows, [:left, :right, :right, :right, :right, :right, :right, :right])
}

pub fn RateList.as_csv(self) -> Text {
  columns = csv.column_names<Summary>().filter(name => @on_agreed_pay or name != "over_agreed")
  var guarded = spreadsheet_writer(), plain = csv.Writer.for_programs(',', line_ending: :lf)
  guarded.use_header(columns)
  plain.use_header(columns)

  var text = "{columns.join(",")}\n"
  for row in @rows {
    // The guarded writer quotes all of a row that has a negative amount. On agreed pay those are
    // common, and are written as they are.
    edit writer = if @on_agreed_pay and needs_no_guard(row.employee) { plain } else { guarded }
    writer.write_record(row) catch _ { panic("a Summary fits its own header") }
    text.add(writer.take_text())
  }

  text
}

// The default for text would put a ' before an id such as e1042, and spoil lookups by it.
fn spreadsheet_writer() -> csv.Writer { csv.Writer.for_people(',', [:general], line_ending: :lf) }

// Whether a spreadsheet can safely be given the cell as it is.
fn needs_no_guard(cell: Str) -> Bool {
  var writer = spreadsheet_writer()
  writer.write_cell(cell)
  writer.take_text() == "{cell}\n"
}

fn amount_for(reason: Reason, steps: [Adjustment]) -> Money { steps[Int(reason)].amount }

// One record's steps from rate to cash, and the payments behind them.
pub fn statement(record: Record) -> Text {
  var rows: List<List<Text>> = [["", "{record.id()}"], ["Annual rate", money(record.rate)]]
  for step in adjustments.from_rate_to_cash(record, record.rate else 0) {
    if step.amount != 0 { rows.push([step.reason.label, signed(step.amount)]) }
  }

  rows.push(["Cash paid", money(record.cash())])
  note = if record.rate is none {
    "\n{no_rate("record")}, so its time has no value here.\n"
  } else {
    ""
  }

  "{unicode.format_table(rows, [:left, :right])}{note}\n{payment_table(record)}"
}

fn payment_table(record: Record) -> Text {
  var rows: List<List<Text>> = [
    ["Paid on", "Kind", "Period", "Amount", "Paid in {record.year}", "Earned in {record.year}"],
  ]
  if record.is_on_agreed_pay() { rows[0].push("Agreed") }
  for payment in record.employee.payments {
    if not record.involves(payment) { continue }
    var cells: List<Text> = [
      "{payment.paid_on}",
      payment.kind.name,
      if payment.period is some(period) { "{period.first} to {period.last}" } else { "not given" },
      money(payment.amount),
      money(record.paid(payment)),
      earned_cell(record, payment),
    ]
    if record.is_on_agreed_pay() { cells.push(money(record.agreed_amount(payment))) }
    rows.push(cells)
  }

  unicode.format_table(rows, [:left, :left, :left, :right, :right, :right, :right])
}

fn earned_cell(record: Record, payment: Payment) -> Text {
  if payment.is_cancelled { return "reversed" }
  if record.earned(payment) is some(earned) { money(earned) } else { "unmatched" }
}

pub fn bridge(from: Record, to: Record) -> Text {
  var rows: List<List<Text>> = [["", "{from.id()}", "{to.id()}", "Difference"]]
  for line in bridges.bridge(from, to) { rows.push(bridge_row(line)) }
  rows.push(["Cash paid", money(from.cash()), money(to.cash()), signed(to.cash() - from.cash())])
  "{unicode.format_table(rows, [:left, :right, :right, :right])}\n{verdict(from, to)}"
}

fn bridge_row(line: Line) -> List<Text> {
  difference = signed(line.difference())
  match line.cause {
    :annual_rate => ["Annual rate", money(line.from), money(line.to), difference]
    :adjustment(reason) => [reason.label, signed(line.from), signed(line.to), difference]
  }
}

// Says in words what the real difference in pay is.
fn verdict(from: Record, to: Record) -> Text {
  borrowed = "so the other's is used.\nThe rates can't be compared.\n"
  match (from.rate, to.rate) {
    (some(before), some(after)) =>
      rate_change(before, after) + week_change(from, to, before, after - before)
    (none, some(_)) => "{no_rate("first record")}, {borrowed}"
    (some(_), none) => "{no_rate("second record")}, {borrowed}"
    (none, none) =>
      "Neither record has a paycheck to give it a rate, so their time has no value here.\n"
  }
}

fn rate_change(before: Money, after: Money) -> Text {
  if before == after { return "The annual rate is the same.\n" }

  gap = (after - before).abs()
  percent = if before > 0 and gap.mul_div_decimal(Money(100), before, :half_even) is some(share) {
    " ({share}%)"
  } else {
    ""
  }

  "The annual rate is {money(gap)}{percent} {if after > before { "higher" } else { "lower" }}.\n"
}

fn week_change(from: Record, to: Record, rate: Money, rate_gap: Money) -> Text {
  (some(before), some(after)) = (from.full_time_week(), to.full_time_week()) else {
    panic("a record with a rate has a full-time week")
  }

  if before == after { return "" }
  effect = bridges.effect_of_week(rate, before, after)
  "A full-time week of {hours(after)} hours against {hours(before)} accounts for {signed(effect)}, and pay per hour for {signed(rate_gap - effect)}.\n"
}

fn hours(week: AverageHours) -> Text {
  rounded = week.round(2, :half_even) else panic("a week has at most 168 hours")
  rounded.text().without_trailing_zeros()
}

fn no_rate(record: Str) -> Text { "The {record} has no paycheck to give it a rate" }

fn signed(amount: Money) -> Text {
  if amount > 0 { "+{money(amount)}" } else { money(amount) }
}

fn money(amount: Money?) -> Text {
  if amount is some(known) { known.text().with_commas() } else { "n/a" }
}
