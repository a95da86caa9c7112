// The stored data, and the rules that every change to it has to follow.
import server/saved_state
import server/store
import ./bulletins { Bulletins }
import ./callers { Station }
import ./derived { Pressures }
import ./drafts { Draft, Report }
import ./hours { Hour }
import ./nearby { Nearby }
import ./readings { Hectopascals }

pub type State {
  // Every answer is saved here, so that a dropped link loses nothing.
  pub drafts: store.Table<(Station, Hour), Draft> = store.Table(),
  pub reports: store.Table<(Station, Hour), Report> = store.Table(),
  pub bulletins: Bulletins = Bulletins(),
}

pub State is store.Tables

pub const database = saved_state.Database<State>.new()

pub State is saved_state.Stored {
  fn rules(before: State, after: State, edit tx: saved_state.Tx) {
    tx.guard_rule("a bulletin is never changed", after.bulletins.keeps_all_of(before.bulletins))
  }
}

pub fn State.unfinished(self, station: Station) -> List<Hour> {
  @drafts.all().under(station).keys().map(key => key.1)
}

pub fn State.nearby(self, station: Station, hour: Hour) -> Nearby {
  Nearby {
    earlier: Pressures {
      short: @pressure(station, hour.plus(-derived.short_span)),
      long: @pressure(station, hour.plus(-derived.long_span)),
    },
    later: Pressures {
      short: @pressure(station, hour.plus(derived.short_span)),
      long: @pressure(station, hour.plus(derived.long_span)),
    },
  }
}

fn State.pressure(self, station: Station, hour: Hour) -> Hectopascals? {
  (try @reports.get((station, hour))).observation.pressure
}
