// An observation that's still being entered.
import server/store
import ./hours { Hour }

pub type Draft { pub readonly hour: Hour }

pub Draft is store.Row

pub fn Draft.new(hour: Hour) -> Draft { Draft { hour } }
