// What the plan for the promises alone gave the promised guests, which later stages have to honor.
import ./allocation { keeps_all, spares_all }
import ./days { Day }
import ./drafts { Draft }
import ./matching { Offer }
import ./redirections { is_paid, rivals }

pub data Pledge {
  held: List<Offer?>,  // for each party
  housed: Int,         // A missed promise may only be later if more parties than this have rooms.
}

// Until the early guests come in, nothing is pledged.
pub fn Pledge.empty(day: Day) -> Pledge {
  Pledge { held: List.filled(day.demand.due.size, none), housed: 0 }
}

// Rules 3 and 9.
pub spec fn Pledge.holds(self, day: Day, draft: Draft) -> Bool {
  (due, held) = (day.demand.due, draft.matching.held)
  keeps_all(due, @held, held)
    and (spares_all(due, day.demand.now, @held, held) or draft.housed() > @housed)
}

pub fn Pledge.is_honored_by(self, day: Day, draft: Draft) -> Bool {
  claim result == @holds(day, draft)

  held = draft.matching.held
  day.demand.spares(@held, held) or draft.housed() > @housed and day.demand.keeps(@held, held)
}

// The draft could be published. It honors the pledge, and its redirections pay by rule 6.
pub spec fn Pledge.allows(self, day: Day, draft: Draft, steady: List<List<Size>>?) -> Bool {
  draft.is_valid(day) and @holds(day, draft) and every rival in rivals(day, draft.lists, steady) {
    is_paid(day.housekeeping.hotel, draft.matching.held, draft.redirected, rival, @held)
  }
}
