// The stored data, and the rules that every change to it has to follow.
import time
import server/saved_state
import server/store
import ./bulletins { Bulletins }
import ./callers { Station }
import ./derived { Pressures }
import ./drafts { Draft, Report }
import ./hours { Hour }
import ./nearby { Nearby }
import ./rain { Period }
import ./readings { Hectopascals }

pub type State {
  // Every answer is saved here, so that a dropped link loses nothing.
  pub drafts: store.Table<(Station, Hour), Draft> = store.Table(),
  pub reports: store.Table<(Station, Hour), Report> = store.Table(),
  pub bulletins: Bulletins = Bulletins(),
}

pub State is store.Tables

pub const database = saved_state.Database<State>.new()

pub State is saved_state.Stored {
  fn rules(before: State, after: State, edit tx: saved_state.Tx) {
    tx.guard_rule("a bulletin is never changed", after.bulletins.keeps_all_of(before.bulletins))

    rain_agrees = after.reports.all_changes(before.reports, ((station, hour), _, _) => {
      rain.can_all_be_true(after.rain_periods(station, rain.day_of(hour)))
    })

    tx.guard_rule("a day's rain reports agree with each other", rain_agrees)
  }
}

pub fn State.unfinished(self, station: Station) -> List<Hour> {
  @drafts.all().under(station).keys().map(key => key.1)
}

pub fn State.latest_hour(self, station: Station) -> Hour? {
  @reports.all().under(station).reversed().limit(1).keys().first()?.1
}

pub fn State.nearby(self, station: Station, hour: Hour) -> Nearby {
  rain_end = rain.quarters_until(hour)
  Nearby {
    earlier: Pressures {
      short: @pressure(station, hour.plus(-derived.short_span)),
      long: @pressure(station, hour.plus(-derived.long_span)),
    },
    later: Pressures {
      short: @pressure(station, hour.plus(derived.short_span)),
      long: @pressure(station, hour.plus(derived.long_span)),
    },
    rain_end,
    other_rain: @rain_periods(station, rain.day_of(hour)).filter(period => period.end != rain_end),
  }
}

pub fn State.rain_periods(self, station: Station, day: time.Date) -> List<Period> {
  var periods = List<Period>()
  for end in 1..=4 {
    report = @reports.get((station, rain.hour_at(day, end))) else continue
    if report.observation.rain is some(gauge) { periods.push(gauge.period(end)) }
  }

  periods
}

pub fn State.pressure(self, station: Station, hour: Hour) -> Hectopascals? {
  (try @reports.get((station, hour))).observation.pressure
}
