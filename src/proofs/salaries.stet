// What a salary history gives, going through all of its terms.
part of salaries

spec fn Term.has_weekday_in(self, year: Year) -> Bool {
  @span.overlap(Span.of_year(year)) is some(inside)
    and calendar.weekdays_by(inside.first, :morning) < calendar.weekdays_by(inside.last, :evening)
}

// Whether it's the pay of the last term with a weekday in the year. It's none just if there's no
// such term, or one of them isn't covered.
pub spec fn History.has_rate(self, rate: Money?, year: Year) -> Bool {
  terms = @terms.filter(term => term.has_weekday_in(year))
  rate == if terms.all(term => term.is_covered) { terms.last()?.annual } else { none }
}

spec fn Term.value(self, span: Span, work: fn(Span) -> Int) -> Int {
  inside = @span.overlap(span) else return 0
  work(inside) * @annual.units
}

spec fn Term.measure(self, quantity: Quantity, span: Span, timeline: Timeline) -> Int {
  match quantity {
    :work(kind) => @value(span, inside => timeline.work_in(inside, kind.portion()))
    :rounding_limit => @value(span, inside => timeline.ticks_in(inside))
  }
}

// The span's work at each day's agreed pay, in cents times `full_time_year`.
pub spec fn History.value(self, portion: Portion, span: Span, timeline: Timeline) -> Int {
  opaque

  @terms.sum(term => term.value(span, inside => timeline.work_in(inside, portion)))
}

// What a trillionth more of each day's full-time load would add to that.
pub spec fn History.margin(self, span: Span, timeline: Timeline) -> Int {
  opaque

  @terms.sum(term => term.value(span, inside => timeline.ticks_in(inside)))
}
