// Lays out the results as text.
import csv
import unicode
import ./payments { Money }
import ./records { Record }

// A table of records, with a row for each.
pub type RateList { rows: List<Summary> = [] }

data Summary {
  employee: Text,
  year: Int,
  cash_paid: Money,
  paydays: Int,
  annual_rate: Money?,
  hourly_rate: Money?,
}

Summary is csv.Csv

pub fn RateList.new() -> RateList { RateList {} }

pub fn RateList.add(edit self, record: Record) {
  @rows.push(Summary {
    employee: record.name,
    year: record.year,
    cash_paid: record.cash(),
    paydays: record.paydays(),
    annual_rate: record.rate,
    hourly_rate: record.hourly_rate(),
  })
}

pub fn RateList.as_table(self) -> Text {
  var rows: List<List<Text>> = [["Record", "Cash paid", "Paydays", "Annual rate", "Per hour"]]
  for row in @rows {
    rows.push([
      "{row.employee}:{row.year}",
      money(row.cash_paid),
      "{row.paydays}",
      money(row.annual_rate),
      money(row.hourly_rate),
    ])
  }

  unicode.format_table(rows, [:left, :right, :right, :right, :right])
}

pub fn RateList.as_csv(self) -> Text {
  var writer = csv.Writer.for_people(',', line_ending: :lf)
  writer.write_header<Summary>()
  for row in @rows {
    writer.write_record(row) catch _ { panic("a Summary fits its own header") }
  }

  writer.take_text()
}

fn money(amount: Money?) -> Text {
  if amount is some(known) { known.text().with_commas() } else { "n/a" }
}
