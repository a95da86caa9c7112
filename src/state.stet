// The stored data, and the rules that every change to it has to follow.
import server/saved_state
import server/store
import ./callers { Station }
import ./drafts { Draft }
import ./hours { Hour }

pub type State {
  // Every answer is saved here, so that a dropped link loses nothing.
  pub drafts: store.Table<(Station, Hour), Draft> = store.Table(),
}

pub State is store.Tables

pub const database = saved_state.Database<State>.new()

pub State is saved_state.Stored {
  fn rules(_before: State, _after: State, edit _tx: saved_state.Tx) {}
}

pub fn State.unfinished(self, station: Station) -> List<Hour> {
  @drafts.all().under(station).keys().map(key => key.1)
}
