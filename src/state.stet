// The stored data, and the rules that every change to it has to follow.
part state_nearby, state_rain

import server/saved_state
import server/store
import ./audit
import ./believable
import ./bulletins { Bulletins }
import ./callers { Station }
import ./derived { Pressures }
import ./drafts { Draft, Report }
import ./hours { Hour }
import ./nearby { Nearby, Neighbor, Reach, reach }
import ./overlaps
import ./rain { Boundary, Period, Span }
import ./readings { Hectopascals, Observation }
import ./totals { Total }

pub type State {
  // Every answer is saved here, so that a dropped link loses nothing.
  pub drafts: store.Table<(Station, Hour), Draft> = store.Table(),
  pub reports: store.Table<(Station, Hour), Report> = store.Table(),
  pub bulletins: Bulletins = Bulletins(),
  // The number of the newest connection that each station has logged in on. It's kept here so that
  // a change can test it, but isn't saved, since no connection outlasts the server.
  pub logins: store.Table<Station, Int, store.Unsaved> = store.Table(),
}

pub State is store.Tables

pub const database = saved_state.Database<State>.new()

pub fn State.unfinished(self, station: Station) -> List<Hour> {
  @drafts.all().under(station).keys().map(key => key.1)
}

// Nothing is kept of a withdrawn report but its bulletins.
pub fn State.is_withdrawn(self, station: Station, hour: Hour) -> Bool {
  not @reports.has((station, hour)) and @bulletins.editions(station, :observation(hour)) > 0
}

pub fn State.latest_hour(self, station: Station) -> Hour? {
  @reports.all().under(station).reversed().limit(1).keys().first()?.1
}

// ## Rules

pub State is saved_state.Stored {
  // A change that breaks a rule is refused, and the log names the first one that it broke.
  fn rules(before: State, after: State, edit tx: saved_state.Tx) {
    // It's proved that no change breaks these. The prover needs them here, and not in a helper.
    only_own = touches_only(tx.user_id, before, after)
    kept_only_own = tx.keeps_rule("a change touches only its caller's station", only_own)
    proved require kept_only_own

    kept_bulletins =
      tx.keeps_rule("a bulletin is never changed", after.bulletins.keeps_all_of(before.bulletins))
    proved require kept_bulletins

    go_forward = logins_go_forward(tx.user_id, before, after)
    kept_logins = tx.keeps_rule("only a station's newer login replaces its last", go_forward)
    proved require kept_logins

    are_checked = reports_pass_checks(before, after)
    kept_checks =
      tx.keeps_rule("a report passes its checks against the station's others", are_checked)
    proved require kept_checks

    // These two are only proved, and never run.
    if not tx.skips_proof {
      proved require if before.has_rows_in_place() { after.has_rows_in_place() }
      proved require if before.has_rows_in_place() { brings_nothing_back(before, after) }
    }

    guard_unproved_rules(before, after, edit tx)
  }
}

// These are only checked on every save.
fn guard_unproved_rules(before: State, after: State, edit tx: saved_state.Tx) {
  tx.guard_rule("a station's rain reports agree with each other", rain_agrees(before, after))
  tx.guard_rule(
    "a bulletin says what the reports give",
    audit.says_what_reports_give(before, after),
  )
  tx.guard_rule("whatever has changed is issued", audit.issues_what_changed(before, after))
  tx.guard_rule("nothing else is issued", audit.issues_nothing_else(before, after))
}

fn touches_only(caller: Str, before: State, after: State) -> Bool {
  after.drafts.all_changes(before.drafts, (key, _, _) => key.0 == caller)
    and after.reports.all_changes(before.reports, (key, _, _) => key.0 == caller)
    and after.bulletins.all_issued_since(before.bulletins, bulletin => bulletin.station == caller)
}

fn logins_go_forward(caller: Str, before: State, after: State) -> Bool {
  after.logins.all_changes(before.logins, (station, earlier, later) => {
    station == caller and later is some(number) and (earlier else number) <= number
  })
}

// A draft that was finished against the wrong neighbors would break this.
fn reports_pass_checks(before: State, after: State) -> Bool {
  after.reports.all_changes(before.reports, ((station, hour), _, saved) => {
    saved is not some(report)
      or (report.hour == hour
        and report.passes_checks(before.nearby(station, hour, report.observation)))
  })
}

// A report's own checks are against the state before the change. This looks at the rain after it.
fn rain_agrees(before: State, after: State) -> Bool {
  after.reports.all_changes(before.reports, ((station, hour), _, _) => {
    end = rain.boundary_at(hour) else return true
    period = after.rain_period(station, end) else return true
    overlaps.can_all_be_true(after.rain_chain(station, period.span()))
  })
}

spec fn State.has_rows_in_place(self) -> Bool {
  every key: (Station, Hour) {
    (@drafts.row(key) is not some(draft) or draft.hour == key.1)
      and (@reports.row(key) is not some(report) or report.hour == key.1)
  }
}

pub proof fn new_state_has_rows_in_place() { claim State {}.has_rows_in_place() }

// **Withdrawn readings never come back.** A report that's removed leaves no draft. An hour that has
// no report starts with an empty draft, and gets a report only with the readings of its draft.
spec fn brings_nothing_back(before: State, after: State) -> Bool {
  every key: (Station, Hour) {
    match (before.reports.row(key), after.reports.row(key)) {
      (some(_), some(_)) => true
      (some(_), none) => after.drafts.row(key) is none
      (none, some(report)) => before.drafts.row(key)?.observation == report.observation
      (none, none) => {
        before.drafts.row(key) is not none
          or after.drafts.row(key) is not some(draft)
          or draft.observation == Observation {}
      }
    }
  }
}
