// Which extreme a CONFIRM is for, and when it's taken.
part of drafts

// A CONFIRM may just have been sent again. So unless the report has only one extreme, confirmed or
// not, it has to say which reading it's for.
pub fn Draft.takes_bare_confirm(self, nearby: Nearby) -> Bool {
  claim if result {
    every one: Extreme {
      every other: Extreme {
        if rare.is_in(one, @observation, nearby) and rare.is_in(other, @observation, nearby) {
          one == other
        }
      }
    }
  }

  extremes.find(@observation, nearby).size == 1
}

// Whether a CONFIRM with this name, or with none, is for this extreme.
fn Draft.is_meant(self, extreme: Extreme, name: Field?, nearby: Nearby) -> Bool {
  if name is some(field) { field == extreme.field() } else { @takes_bare_confirm(nearby) }
}

// Confirms the extreme that's being asked about.
pub fn Draft.confirm(edit self, name: Field?, nearby: Nearby) {
  claim every extreme in @confirmed {
    (old @confirmed).has(extreme)
      or ((old self).step(nearby) == :confirm(extreme)
        and (old self).is_meant(extreme, name, nearby))
  }

  claim if (old self).step(nearby) is :confirm(asked) and (old self).is_meant(asked, name, nearby) {
    succeeds and @confirmed.has(asked)
  }

  claim @observation == old @observation

  match @step(nearby) {
    :confirm(extreme) => {
      if not @is_meant(extreme, name, nearby) {
        fail Refusal("give CONFIRM with the name of the reading that's queried")
      }

      current = extremes.find(@observation, nearby)
      @confirmed.retain(earlier => current.has(earlier))
      @confirmed.push(extreme)
    }
    :retake(_, _) | :settle(_, _) => {
      fail Refusal("a conflict can't be confirmed: change or withhold a reading")
    }
    :ask(_) | :ready => fail Refusal("there is nothing to confirm now")
  }
}

// **A CONFIRM that's sent again never confirms a different reading** while the readings are the
// same, whatever else has been confirmed, and even if the station's other reports have changed.
pub proof fn resent_confirm_keeps_to_its_reading(
  name: Field?,
  first: Draft,
  again: Draft,
  nearby: Nearby,
  nearby_later: Nearby,
) {
  require again.observation == first.observation

  claim if first.step(nearby) returns :confirm(asked)
      and again.step(nearby_later) returns :confirm(asked_later)
      and first.is_meant(asked, name, nearby) returns true
      and again.is_meant(asked_later, name, nearby_later) returns true {
    asked_later.field() == asked.field()
  }
}
