// What the plan for the promises alone gave the promised guests, which later stages have to honor.
import ./allocation { keeps_all, spares_all }
import ./days { Day }
import ./drafts { Draft }
import ./matching { Offer }

pub data Pledge {
  held: List<Offer?>,  // for each party
  housed: Int,         // A missed promise may only be later if more parties than this have rooms.
}

// Until the early guests come in, nothing is pledged.
pub fn Pledge.empty(day: Day) -> Pledge {
  claim every offer in result.held { offer is none }

  Pledge { held: List.filled(day.demand.due.size, none), housed: 0 }
}

// Rules 3 and 9.
pub spec fn Pledge.holds(self, day: Day, draft: Draft) -> Bool {
  (due, held) = (day.demand.due, draft.matching.held)
  keeps_all(due, @held, held)
    and (spares_all(due, day.demand.now, @held, held) or draft.housed() > @housed)
}

pub fn Pledge.is_honored_by(self, day: Day, draft: Draft) -> Bool {
  claim result == @holds(day, draft)

  held = draft.matching.held
  day.demand.spares(@held, held) or draft.housed() > @housed and day.demand.keeps(@held, held)
}

// `after` houses as many parties as `before`, and honors the pledge as far as that does.
pub spec fn Pledge.is_passed_on(self, day: Day, before: Draft, after: Draft) -> Bool {
  (due, now) = (day.demand.due, day.demand.now)
  after.housed() >= before.housed()
    and (not keeps_all(due, @held, before.matching.held)
      or keeps_all(due, @held, after.matching.held))
    and (not spares_all(due, now, @held, before.matching.held)
      or spares_all(due, now, @held, after.matching.held))
}

// Going from `before` to `after` is only ruled out if it leaves promised guests worse off both than
// they were and than the pledge has them.
pub fn Pledge.permits(self, day: Day, before: Draft, after: Draft) -> Bool {
  claim result
    == (spares_all(day.demand.due, day.demand.now, @held, after.matching.held)
      or spares_all(day.demand.due, day.demand.now, before.matching.held, after.matching.held))
  claim if result and after.housed() >= before.housed() { @is_passed_on(day, before, after) }

  held = after.matching.held
  day.demand.spares(@held, held) or day.demand.spares(before.matching.held, held)
}
