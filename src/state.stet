// The stored data, and the rules that every change to it has to follow.
import server/saved_state
import server/store
import ./audit
import ./believable
import ./bulletins { Bulletins }
import ./callers { Station }
import ./derived { Pressures }
import ./drafts { Draft, Report }
import ./hours { Hour }
import ./nearby { Nearby, Neighbor, Reach, reach }
import ./overlaps
import ./rain { Boundary, Period, Span }
import ./readings { Hectopascals, Observation }
import ./totals { Total }

pub type State {
  // Every answer is saved here, so that a dropped link loses nothing.
  pub drafts: store.Table<(Station, Hour), Draft> = store.Table(),
  pub reports: store.Table<(Station, Hour), Report> = store.Table(),
  pub bulletins: Bulletins = Bulletins(),
  // The number of the newest connection that each station has logged in on. It's kept here so that
  // a change can test it, but isn't saved, since no connection outlasts the server.
  pub logins: store.Table<Station, Int, store.Unsaved> = store.Table(),
}

pub State is store.Tables

pub const database = saved_state.Database<State>.new()

pub State is saved_state.Stored {
  fn rules(before: State, after: State, edit tx: saved_state.Tx) {
    only_own = after.drafts.all_changes(before.drafts, (key, _, _) => key.0 == tx.user_id)
      and after.reports.all_changes(before.reports, (key, _, _) => key.0 == tx.user_id)
      and after.bulletins.all_issued_since(
        before.bulletins,
        bulletin => bulletin.station == tx.user_id,
      )
    kept_only_own = tx.keeps_rule("a change touches only its caller's station", only_own)
    proved require kept_only_own

    kept_bulletins =
      tx.keeps_rule("a bulletin is never changed", after.bulletins.keeps_all_of(before.bulletins))
    proved require kept_bulletins

    logins_go_forward = after.logins.all_changes(before.logins, (station, earlier, later) => {
      station == tx.user_id and later is some(number) and (earlier else number) <= number
    })

    kept_logins_go_forward =
      tx.keeps_rule("only a station's newer login replaces its last", logins_go_forward)
    proved require kept_logins_go_forward

    rain_agrees = after.reports.all_changes(before.reports, ((station, hour), _, _) => {
      end = rain.boundary_at(hour) else return true
      period = after.rain_period(station, end) else return true
      overlaps.can_all_be_true(after.rain_chain(station, period))
    })

    tx.guard_rule("a station's rain reports agree with each other", rain_agrees)

    // A draft that was finished against the wrong neighbors would break this.
    is_checked = after.reports.all_changes(before.reports, ((station, hour), _, saved) => {
      saved is not some(report)
        or (report.hour == hour
          and report.passes_checks(before.nearby(station, hour, report.observation)))
    })

    kept_is_checked =
      tx.keeps_rule("a report passes its checks against the station's others", is_checked)
    proved require kept_is_checked

    tx.guard_rule(
      "a bulletin says what the reports give",
      audit.says_what_reports_give(before, after),
    )
    tx.guard_rule("whatever has changed is issued", audit.issues_what_changed(before, after))
    tx.guard_rule("nothing else is issued", audit.issues_nothing_else(before, after))

    if not tx.skips_proof {
      proved require if before.has_rows_in_place() { after.has_rows_in_place() }
      proved require if before.has_rows_in_place() { brings_nothing_back(before, after) }
    }
  }
}

spec fn State.has_rows_in_place(self) -> Bool {
  every key: (Station, Hour) {
    (@drafts.row(key) is not some(draft) or draft.hour == key.1)
      and (@reports.row(key) is not some(report) or report.hour == key.1)
  }
}

pub proof fn new_state_has_rows_in_place() { claim State {}.has_rows_in_place() }

// **Withdrawn readings never come back.** A report that's removed leaves no draft. An hour that has
// no report starts with an empty draft, and gets a report only with the readings of its draft.
spec fn brings_nothing_back(before: State, after: State) -> Bool {
  every key: (Station, Hour) {
    match (before.reports.row(key), after.reports.row(key)) {
      (some(_), some(_)) => true
      (some(_), none) => after.drafts.row(key) is none
      (none, some(report)) => before.drafts.row(key)?.observation == report.observation
      (none, none) => {
        before.drafts.row(key) is not none
          or after.drafts.row(key) is not some(draft)
          or draft.observation == Observation {}
      }
    }
  }
}

pub fn State.unfinished(self, station: Station) -> List<Hour> {
  @drafts.all().under(station).keys().map(key => key.1)
}

// Nothing is kept of a withdrawn report but its bulletins.
pub fn State.is_withdrawn(self, station: Station, hour: Hour) -> Bool {
  not @reports.has((station, hour)) and @bulletins.editions(station, :observation(hour)) > 0
}

pub fn State.latest_hour(self, station: Station) -> Hour? {
  @reports.all().under(station).reversed().limit(1).keys().first()?.1
}

pub fn State.earlier_pressures(self, station: Station, hour: Hour) -> Pressures {
  claim result.short == @pressure_at(station, hour.plus(-3))
  claim result.long == @pressure_at(station, hour.plus(-24))

  Pressures {
    short: @pressure(station, hour.plus(-derived.short_span)),
    long: @pressure(station, hour.plus(-derived.long_span)),
  }
}

// What's needed to check these readings. It may not be enough for any others.
pub fn State.nearby(self, station: Station, hour: Hour, seen: Observation) -> Nearby {
  // A report is checked against the station's own pressures, and its own rain.
  claim result.earlier.short == @pressure_at(station, hour.plus(-3))
  claim result.earlier.long == @pressure_at(station, hour.plus(-24))
  claim result.later.short == @pressure_at(station, hour.plus(3))
  claim result.later.long == @pressure_at(station, hour.plus(24))
  claim result.rain_end == rain.boundary_at(hour)
  claim every period in result.other_rain {
    @has_reported(station, period) and period.end != result.rain_end
  }

  // **No chain of overlaps is cut short.** Only the period that a correction replaces is left out.
  claim if seen.rain is some(gauge) and result.rain_end is some(end) {
    every period: Period {
      if @has_reported(station, period) and period.end != end {
        result.other_rain.has(period)
          or (period.is_apart_from(gauge.period(end))
            and every other in result.other_rain { period.is_apart_from(other) })
      }
    }
  }

  claim every other: Neighbor {
    result.neighbors.has(other) == @has_sent_beside(station, hour, reach(seen), other)
  }

  rain_end = rain.boundary_at(hour)
  other_rain = match (seen.rain, rain_end) {
    (some(gauge), some(end)) => @rain_chain(station, gauge.period(end)).filter(it => it.end != end)
    else => List<Period>()
  }

  Nearby {
    earlier: @earlier_pressures(station, hour),
    later: Pressures {
      short: @pressure(station, hour.plus(derived.short_span)),
      long: @pressure(station, hour.plus(derived.long_span)),
    },
    rain_end,
    other_rain,
    neighbors: @neighbors(station, hour, reach(seen)),
  }
}

fn State.neighbors(self, station: Station, hour: Hour, within: Reach) -> List<Neighbor> {
  // These are the station's other sent reports as they stand, and none is left out.
  claim every other: Neighbor {
    result.has(other) == @has_sent_beside(station, hour, within, other)
  }

  (start, end) = (hour.plus(-within.before), hour.plus(within.after))
  rows = @reports.all().after((station, start)).before((station, end)).to_list()
  prove every row in rows { row.0.0 == station and start < row.0.1 < end }
  prove every row in rows { identical(@reports.row(row.0), some(row.1)) }
  prove every at: Hour {
    if start < at < end and @reports.row((station, at)) is not none {
      any row in rows { row.0.1 == at }
    }
  }

  found = rows.filter_map((((_, other), report)) => {
    if other == hour { return none }
    Neighbor { hours_later: Int(other) - Int(hour), observation: report.observation }
  })

  prove every other in found { @has_sent_beside(station, hour, within, other) }
  prove every row in rows {
    row.0.1 == hour or found.has(Neighbor {
      hours_later: Int(row.0.1) - Int(hour),
      observation: row.1.observation,
    })
  }

  found
}

spec fn State.has_sent_beside(
  self,
  station: Station,
  hour: Hour,
  within: Reach,
  other: Neighbor,
) -> Bool {
  other.hours_later != 0
    and -within.before < other.hours_later < within.after
    and @reports.row((station, hour.plus(other.hours_later)))?.observation == other.observation
}

// **A report that may be saved contradicts none that its station has sent,** whichever of the two
// is for the earlier hour, and however far apart they are.
pub proof fn sent_reports_agree(state: State, station: Station, report: Report, other: Hour) {
  spec hours_later = Int(other) - Int(report.hour)
  claim if state.nearby(station, report.hour, report.observation) returns nearby
      and report.passes_checks(nearby)
      and state.reports.row((station, other)) is some(sent) {
    believable.periods_allow(sent.observation, hours_later, report.observation)
      and believable.periods_allow(report.observation, -hours_later, sent.observation)
  }

  prove if state.nearby(station, report.hour, report.observation) returns nearby
      and state.reports.row((station, other)) is some(sent)
      and hours_later != 0
      and -reach(report.observation).before < hours_later < reach(report.observation).after {
    nearby.neighbors.has(Neighbor { hours_later, observation: sent.observation })
  }
}

spec fn State.pressure_at(self, station: Station, hour: Hour) -> Hectopascals? {
  @reports.row((station, hour))?.observation.pressure
}

spec fn State.has_reported(self, station: Station, period: Period) -> Bool {
  @reports.row((station, rain.hour_at(period.end))) is some(report)
    and report.observation.rain is some(gauge)
    and gauge.amount == period.amount
    and gauge.quarters == period.end - period.start
}

spec fn State.is_uncrossed(self, station: Station, boundary: Int) -> Bool {
  every period: Period {
    not (@has_reported(station, period) and period.start < boundary < period.end)
  }
}

pub fn State.rain_periods(self, station: Station, span: Span) -> List<Period> {
  // **A span has the station's own periods that cover any of it,** all of them and no others.
  claim every period: Period {
    result.has(period)
      == (@has_reported(station, period) and period.start < span.end and span.start < period.end)
  }

  var periods = List<Period>()
  for end in span.start + 1..span.end + rain.max_quarters {
    invariant every period: Period {
      periods.has(period)
        == (@has_reported(station, period)
          and period.start < span.end
          and span.start < period.end < end)
    }

    period = @rain_period(station, end) else continue
    if period.start < span.end { periods.push(period) }
  }

  periods
}

// The sent periods that overlap this one or its rain day, those that overlap them, and so on. No
// other can contradict it.
fn State.rain_chain(self, station: Station, period: Period) -> List<Period> {
  claim every sent in result { @has_reported(station, sent) }
  claim every sent: Period {
    if @has_reported(station, sent) and not result.has(sent) {
      sent.is_apart_from(period) and every other in result { sent.is_apart_from(other) }
    }
  }

  day = rain.day_span(rain.day_of(rain.hour_at(period.end)))
  span = Span { start: min(period.start, day.start), end: max(period.end, day.end) }
  periods = @rain_periods(station, span)

  // This is usual, and saves two searches.
  if periods.all(it => it.lies_in(span)) { return periods }

  var start = span.start, end = span.end
  while @rain_across(station, start) is some(earlier) {
    invariant start <= period.start

    start = earlier.start
  }

  while @rain_across(station, end) is some(later) {
    invariant end >= period.end

    end = later.end
  }

  @rain_periods(station, Span { start, end })
}

fn State.rain_across(self, station: Station, boundary: Boundary) -> Period? {
  claim if result is some(period) { period.start < boundary < period.end }
  claim if result is none { @is_uncrossed(station, boundary) }

  for end in boundary + 1..boundary + rain.max_quarters {
    if @rain_period(station, end) is some(period) and period.start < boundary { return period }
  }

  none
}

fn State.rain_period(self, station: Station, end: Boundary) -> Period? {
  claim every period: Period {
    (result == period) == (@has_reported(station, period) and period.end == end)
  }

  (try (try @reports.get((station, rain.hour_at(end)))).observation.rain).period(end)
}

pub fn State.total(self, station: Station, span: Span) -> Total {
  spec periods = @rain_periods(station, span)
  claim totals.is_total_of(result, periods, span.start, span.end)

  totals.of_span(@rain_periods(station, span), span)
}

fn State.pressure(self, station: Station, hour: Hour) -> Hectopascals? {
  (try @reports.get((station, hour))).observation.pressure
}
