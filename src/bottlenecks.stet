// Tells whether lists keep more promises than a draft does, mostly without sharing out the rooms.
//
// That is too slow to do for thousands of lists. So each set of lists that turns out no better
// leaves a Bottleneck, which rules out the others that would fail for the same reason.
import ./contest
import ./days { Day }
import ./drafts { Draft }
import ./goals { Goal }
import ./matching { Offer }
import ./pledges { Pledge }
import ./prices

// A party, and when its room has to be ready.
pub data Need { party: Size, by: Int }

// Some parties that may have too few rooms between them. However the rooms are shared, each room
// serves at most one of them, and only if it's ready by the time that it's needed.
pub type Bottleneck {
  needed_by: List<Int?>,  // for each room
  shortage: Int,          // how many more parties than such rooms, with the starting lists
}

pub fn Bottleneck.new(day: Day, needs: [Need], start: Draft) -> Bottleneck {
  var needed_by: List<Int?> = List.filled(start.schedule.ready_at.size, none)
  for need in needs {
    for room in day.demand.suitable[day.demand.group_of[need.party]] {
      needed_by[room] = max(needed_by[room] else need.by, need.by)
    }
  }

  var made = Bottleneck { needed_by, shortage: needs.size }
  for room, ready_at in start.schedule.ready_at {
    if ready_at is some(time) and made.is_eased_by(Offer { room, ready_at: time }) {
      made.shortage -= 1
    }
  }

  made
}

// Returns the promises that compete for the draft's rooms.
fn contested(day: Day, draft: Draft) -> List<Need> {
  parties = contest.contenders(day.demand, draft.matching)
  parties.map(party => Need { party, by: day.demand.due_of(party) })
}

pub fn Bottleneck.is_eased_by(self, offer: Offer) -> Bool {
  @needed_by[offer.room] is some(due) and offer.ready_at <= due
}

// The rooms that some attendants make ready with the starting lists, and with changed ones.
pub data Change { before: List<Offer> = [], after: List<Offer> = [] }

// Returns how much the change takes off the shortage.
pub fn Bottleneck.relief(self, change: Change) -> Int {
  change.after.count(offer => @is_eased_by(offer))
    - change.before.count(offer => @is_eased_by(offer))
}

// Are there enough rooms, with this much taken off the shortage?
pub fn Bottleneck.is_cleared_by(self, relief: Int) -> Bool { relief >= @shortage }

// Keeps the best of the lists that it's shown, of those that honor the pledge and keep more
// promises than at the start.
pub type Trial {
  pub readonly day: read Day,
  pub readonly start: read Draft,
  pub readonly offers: List<List<Offer>>,      // what each of its lists makes ready
  pub readonly bottlenecks: List<Bottleneck>,  // The first is the start's own.
  pub readonly best: Draft? = none,
  goal: read Goal,
  pledge: read Pledge,
}

// The goal is the promises, and `start` is a draft for it.
pub fn Trial.new(day: Day, goal: Goal, start: Draft, pledge: Pledge) -> Trial {
  offers = day.housekeeping.offers_by_attendant(start.lists)
  Trial {
    day,
    goal,
    start,
    pledge,
    offers,
    bottlenecks: [Bottleneck(day, contested(day, start), start)],
  }
}

// Lists that miss more promises than this are of no use.
fn Trial.max_missed(self) -> Int {
  @best?.guest_cost.missed_deadlines else (@start.guest_cost.missed_deadlines - 1)
}

// Could lists that take this much off the bottleneck's shortage be of use?
pub fn Trial.allows(self, bottleneck: Bottleneck, relief: Int) -> Bool {
  bottleneck.shortage - relief <= @max_missed()
}

pub fn Trial.rules_out(self, relief: fn(Bottleneck) -> Int) -> Bool {
  not @bottlenecks.all(bottleneck => @allows(bottleneck, relief(bottleneck)))
}

fn Trial.change_to(self, lists: [List<Size>]) -> Change {
  var change = Change {}
  for attendant, list in lists {
    change.before += @offers[attendant]
    change.after += @day.housekeeping.offers(attendant, list)
  }

  change
}

pub fn Trial.consider(edit self, lists: [List<Size>]) {
  change = @change_to(lists)
  if @rules_out(bottleneck => bottleneck.relief(change)) { return }

  draft = Draft(@day, @goal, lists)
  if draft.guest_cost.missed_deadlines > @max_missed() {
    @bottlenecks.push(Bottleneck(@day, contested(@day, draft), @start))
  } else if @pledge.is_honored_by(@day, draft)
      and (@best is not some(best) or prices.is_improvement(best, draft, @day.redirect_minutes())) {
    @best = draft
  }
}
