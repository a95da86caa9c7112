// Gathers what a station's other reports say about the time around an observation.
part of state

// What's needed to check these readings. It may not be enough for any others.
pub fn State.nearby(self, station: Station, hour: Hour, seen: Observation) -> Nearby {
  // A report is checked against the station's own pressures, and its own rain.
  claim result.earlier.short == @pressure_at(station, hour.plus(-3))
  claim result.earlier.long == @pressure_at(station, hour.plus(-24))
  claim result.later.short == @pressure_at(station, hour.plus(3))
  claim result.later.long == @pressure_at(station, hour.plus(24))
  claim result.rain_end == rain.boundary_at(hour)
  claim every period in result.other_rain {
    @has_reported(station, period) and period.end != result.rain_end
  }

  // **No chain of overlaps is cut short.** Only the period that a correction replaces is left out.
  claim if seen.rain is some(gauge) and result.rain_end is some(end) {
    every period: Period {
      if @has_reported(station, period) and period.end != end {
        result.other_rain.has(period)
          or (period.is_apart_from(gauge.period(end))
            and every other in result.other_rain { period.is_apart_from(other) })
      }
    }
  }

  claim every other: Neighbor {
    result.neighbors.has(other) == @has_sent_beside(station, hour, reach(seen), other)
  }

  rain_end = rain.boundary_at(hour)
  other_rain = match (seen.rain, rain_end) {
    (some(gauge), some(end)) => @other_rain(station, gauge.period(end))
    else => List<Period>()
  }

  Nearby {
    earlier: @earlier_pressures(station, hour),
    later: Pressures {
      short: @pressure(station, hour.plus(derived.short_span)),
      long: @pressure(station, hour.plus(derived.long_span)),
    },
    rain_end,
    other_rain,
    neighbors: @neighbors(station, hour, reach(seen)),
  }
}

// The period's chain, which is all that checking it needs, and the rest of its rain day, which the
// reply to a conflict lists. It leaves out the sent period that this one would replace.
fn State.other_rain(self, station: Station, period: Period) -> List<Period> {
  day = rain.day_span(rain.day_of(rain.hour_at(period.end)))
  span = Span { start: min(period.start, day.start), end: max(period.end, day.end) }
  @rain_chain(station, span).filter(other => other.end != period.end)
}

// ## Pressures

pub fn State.earlier_pressures(self, station: Station, hour: Hour) -> Pressures {
  claim result.short == @pressure_at(station, hour.plus(-3))
  claim result.long == @pressure_at(station, hour.plus(-24))

  Pressures {
    short: @pressure(station, hour.plus(-derived.short_span)),
    long: @pressure(station, hour.plus(-derived.long_span)),
  }
}

fn State.pressure(self, station: Station, hour: Hour) -> Hectopascals? {
  (try @reports.get((station, hour))).observation.pressure
}

spec fn State.pressure_at(self, station: Station, hour: Hour) -> Hectopascals? {
  @reports.row((station, hour))?.observation.pressure
}

// ## Neighbors

fn State.neighbors(self, station: Station, hour: Hour, within: Reach) -> List<Neighbor> {
  // These are the station's other sent reports as they stand, and none is left out.
  claim every other: Neighbor {
    result.has(other) == @has_sent_beside(station, hour, within, other)
  }

  (start, end) = (hour.plus(-within.before), hour.plus(within.after))
  rows = @reports.all().after((station, start)).before((station, end)).to_list()
  prove every row in rows { row.0.0 == station and start < row.0.1 < end }
  prove every row in rows { identical(@reports.row(row.0), some(row.1)) }
  prove every at: Hour {
    if start < at < end and @reports.row((station, at)) is not none {
      any row in rows { row.0.1 == at }
    }
  }

  found = rows.filter_map((((_, other), report)) => {
    if other == hour { return none }
    Neighbor { hours_later: Int(other) - Int(hour), observation: report.observation }
  })

  prove every other in found { @has_sent_beside(station, hour, within, other) }
  prove every row in rows {
    row.0.1 == hour or found.has(Neighbor {
      hours_later: Int(row.0.1) - Int(hour),
      observation: row.1.observation,
    })
  }

  found
}

spec fn State.has_sent_beside(
  self,
  station: Station,
  hour: Hour,
  within: Reach,
  other: Neighbor,
) -> Bool {
  other.hours_later != 0
    and -within.before < other.hours_later < within.after
    and @reports.row((station, hour.plus(other.hours_later)))?.observation == other.observation
}

// **A report that may be saved contradicts none that its station has sent,** whichever of the two
// is for the earlier hour, and however far apart they are.
pub proof fn sent_reports_agree(state: State, station: Station, report: Report, other: Hour) {
  spec hours_later = Int(other) - Int(report.hour)
  claim if state.nearby(station, report.hour, report.observation) returns nearby
      and report.passes_checks(nearby)
      and state.reports.row((station, other)) is some(sent) {
    believable.periods_allow(sent.observation, hours_later, report.observation)
      and believable.periods_allow(report.observation, -hours_later, sent.observation)
  }

  prove if state.nearby(station, report.hour, report.observation) returns nearby
      and state.reports.row((station, other)) is some(sent)
      and hours_later != 0
      and -reach(report.observation).before < hours_later < reach(report.observation).after {
    nearby.neighbors.has(Neighbor { hours_later, observation: sent.observation })
  }
}
