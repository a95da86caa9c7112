// Finds a station's sent rain periods, for a total or for a check of overlaps.
part of state

spec fn State.has_reported(self, station: Station, period: Period) -> Bool {
  @reports.row((station, rain.hour_at(period.end))) is some(report)
    and report.observation.rain is some(gauge)
    and gauge.amount == period.amount
    and gauge.quarters == period.end - period.start
}

spec fn State.is_uncrossed(self, station: Station, boundary: Int) -> Bool {
  every period: Period {
    not (@has_reported(station, period) and period.start < boundary < period.end)
  }
}

pub fn State.rain_periods(self, station: Station, span: Span) -> List<Period> {
  // **A span has the station's own periods that cover any of it,** all of them and no others.
  claim every period: Period {
    result.has(period)
      == (@has_reported(station, period) and period.start < span.end and span.start < period.end)
  }

  var periods = List<Period>()
  for end in span.start + 1..span.end + rain.max_quarters {
    invariant every period: Period {
      periods.has(period)
        == (@has_reported(station, period)
          and period.start < span.end
          and span.start < period.end < end)
    }

    period = @rain_period(station, end) else continue
    if period.start < span.end { periods.push(period) }
  }

  periods
}

// The sent periods that cover any of a span, those that overlap them, and so on. No other can
// contradict a period in that span.
fn State.rain_chain(self, station: Station, span: Span) -> List<Period> {
  claim every sent in result { @has_reported(station, sent) }
  claim every sent: Period {
    if @has_reported(station, sent) and not result.has(sent) {
      (sent.end <= span.start or span.end <= sent.start)
        and every other in result { sent.is_apart_from(other) }
    }
  }

  periods = @rain_periods(station, span)

  // This is usual, and saves two searches.
  if periods.all(it => it.lies_in(span)) { return periods }

  var start = span.start, end = span.end
  while @rain_across(station, start) is some(earlier) {
    invariant start <= span.start

    start = earlier.start
  }

  while @rain_across(station, end) is some(later) {
    invariant end >= span.end

    end = later.end
  }

  @rain_periods(station, Span { start, end })
}

fn State.rain_across(self, station: Station, boundary: Boundary) -> Period? {
  claim if result is some(period) { period.start < boundary < period.end }
  claim if result is none { @is_uncrossed(station, boundary) }

  for end in boundary + 1..boundary + rain.max_quarters {
    if @rain_period(station, end) is some(period) and period.start < boundary { return period }
  }

  none
}

fn State.rain_period(self, station: Station, end: Boundary) -> Period? {
  claim every period: Period {
    (result == period) == (@has_reported(station, period) and period.end == end)
  }

  (try (try @reports.get((station, rain.hour_at(end)))).observation.rain).period(end)
}

pub fn State.total(self, station: Station, span: Span) -> Total {
  spec periods = @rain_periods(station, span)
  claim totals.is_total_of(result, periods, span.start, span.end)

  totals.of_span(@rain_periods(station, span), span)
}
