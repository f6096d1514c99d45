// The pay that one employee agreed to on each day under contract.
import time { Date, Year }
import ./calendar { Span }
import ./payments { Kind, Money }
import ./timeline { Contract, FullTimeWeek, Hours, Portion, Timeline }

part proofs/salaries

pub table Per | limit: Money {
  year        | 100_000_000
  hour        | 10_000
}

// The agreed pay from a date until the employee's next salary.
pub data Salary { from: Date, amount: Money, per: Per } where 0 < amount <= per.limit

// What a full-time year would pay at an office with this week.
fn Salary.annual(self, week: FullTimeWeek) -> Money {
  match @per {
    :year => @amount
    :hour => @amount.mul_div(52 * week.units, Hours(1).units, :half_even)
      else panic("a wage is at most 10,000")
  }
}

// A run of days under one contract, which all have the same agreed pay.
pub data Term {
  span: Span,
  annual: Money,
  full_time_week: FullTimeWeek,
  // Days before the first salary are valued at it, but their year has no rate.
  is_covered: Bool,
}

// It's made from contracts and salaries alone, so no payment can change it.
pub type History { terms: List<Term> = [] }
  // No day is in two terms, so none is valued twice.
  claim every later in 0..@terms.size {
    every earlier in 0..later { @terms[earlier].span.last < @terms[later].span.first }
  }

// Both lists are in order, and no two salaries have one date.
pub fn History.of(salaries: [Salary], contracts: [Contract]) -> History {
  var history = History {}
  if salaries.is_empty() { return history }

  for contract in contracts {
    var first = contract.span.first
    while first <= contract.span.last {
      started = salaries.partition_point(salary => salary.from <= first)
      eve = salaries.get(started)?.from.plus_days(-1) else contract.span.last
      last = if eve < contract.span.last { eve } else { contract.span.last }
      history.add(Term {
        span: Span { first, last },
        annual: salaries[max(started - 1, 0)].annual(contract.full_time_week),
        full_time_week: contract.full_time_week,
        is_covered: started > 0,
      })

      first = last.plus_days(1) else break
    }
  }

  history
}

fn History.add(edit self, term: Term) {
  require @terms.is_empty() or @terms[@terms.size - 1].span.last < term.span.first

  @terms.push(term)
}

// The term of the year's last weekday under contract, which gives the year its rate. Returns none
// if the year has no weekday under contract, or has one that no salary covers.
pub fn History.closing_term(self, year: Year) -> Term? {
  claim @has_rate(result?.annual, year)

  whole_year = Span.of_year(year)
  (from, to) = @positions(whole_year)
  terms =
    @terms[from..to].filter(term => (term.span.overlap(whole_year)?.working_days() else 0) > 0)
  if terms.all(term => term.is_covered) { terms.last() } else { none }
}

// Work times its annual pay in cents, so a cent is `full_time_year` of these.
pub type Value = i128

// The work in the span that this kind of payment is for, at each day's agreed pay.
pub fn History.value_of(self, kind: Kind, span: Span, timeline: Timeline) -> Value {
  claim result == @value(kind.portion(), span, timeline)

  @measure(:work(kind), span, timeline)
}

// A limit on how much of that value is lost because loads are rounded down.
pub fn History.value_of_rounding(self, span: Span, timeline: Timeline) -> Value {
  claim result == @margin(span, timeline)

  @measure(:rounding_limit, span, timeline)
}

type Quantity = work(Kind) | rounding_limit

fn History.measure(self, quantity: Quantity, span: Span, timeline: Timeline) -> Value {
  claim result == @terms.sum(term => term.measure(quantity, span, timeline))

  (from, to) = @positions(span)
  prove every term in @terms[to..] { term.measure(quantity, span, timeline) == 0 }
  var total: Value = 0
  for at in from..to {
    invariant total == @terms[..at].sum(done => done.measure(quantity, span, timeline))

    term = @terms[at]
    inside = term.span.overlap(span) else panic("these terms overlap the span")
    work = match quantity {
      :work(kind) => kind.work_in(inside, timeline)
      :rounding_limit => timeline.rounding_limit(inside)
    }

    total += work * term.annual.units
  }

  total
}

// Returns the range of the terms that have a day in the span.
fn History.positions(self, span: Span) -> (Int, Int) {
  claim 0 <= result.0 <= result.1 <= @terms.size
  claim every at, term in @terms {
    (at < result.0) == (term.span.last < span.first)
      and (at >= result.1) == (term.span.first > span.last)
  }

  from = @terms.partition_point(term => term.span.last < span.first)
  (from, from + @terms[from..].partition_point(term => term.span.first <= span.last))
}
