// What stays the same throughout a search: the attendants' work, the parties' needs, and the lists
// that the attendants already have.
import ./allocation { Demand }
import ./hotel { Hotel }
import ./matching { Offer }
import ./rounds { Housekeeping, Schedule }
import ./rules

pub type Day {
  pub readonly housekeeping: Housekeeping,
  pub readonly demand: Demand,
  pub readonly standing: List<List<Size>>,
}
  claim @demand.is_for(@housekeeping.hotel)
  claim @standing.size == @housekeeping.hotel.attendants.size

pub fn Day.new(hotel: Hotel) -> Day {
  claim result.housekeeping.hotel == hotel

  housekeeping = Housekeeping(hotel)
  Day { standing: housekeeping.standing_lists(), housekeeping, demand: Demand(hotel) }
}

pub fn Day.redirect_minutes(self) -> Int { @housekeeping.hotel.policy.redirect_minutes }

pub fn Day.standing_schedule(self) -> Schedule { @housekeeping.lay_out(@standing) }

// Adding rooms to the end of a list interrupts nobody. Any other change does.
pub fn Day.redirects(self, attendant: Size, list: [Size]) -> Bool {
  claim result == not @standing[attendant].is_prefix_of(list)

  list.first_items(@standing[attendant].size) != @standing[attendant]
}

// Returns how many rooms at the front of the list have to stay there, if changing it is to make no
// new redirection.
pub fn Day.fixed_count(self, attendant: Size, list: [Size]) -> Size {
  if @redirects(attendant, list) { 0 } else { @standing[attendant].size }
}

// What the guests are told.
pub data Tally { kept: Int = 0, housed: Int = 0 }

pub fn Day.tally(self, held: [Offer?]) -> Tally {
  require held.size == @demand.due.size
  claim result.kept == rules.promises_kept(@housekeeping.hotel, held)
  claim result.housed == held.count(offer => offer is not none)

  var total = Tally {}
  for index, due in @demand.due {
    invariant total.kept
      == range_list(0, index).count(one => rules.is_kept(@housekeeping.hotel, held, one))

    offer = held[index] else continue
    if due is some(time) and offer.ready_at <= time { total.kept += 1 }
    total.housed += 1
  }

  total
}

// Returns how much less the parties that have rooms in both wait for `ours` than for `theirs`. A
// guest who is past their promise counts as waiting, even if they haven't come.
pub fn Day.minutes_saved(self, ours: [Offer?], theirs: [Offer?]) -> Int {
  require ours.size == @demand.due.size and theirs.size == ours.size
  claim result == rules.minutes_saved(@housekeeping.hotel, ours, theirs)

  spec hotel = @housekeeping.hotel
  var total = 0
  for index in 0..ours.size {
    invariant total
      == range_list(0, index).sum(one => rules.minutes_saved_for(hotel, ours, theirs, one))

    (some(our_room), some(their_room)) = (ours[index], theirs[index]) else continue
    total += @minutes_waited(index, their_room) - @minutes_waited(index, our_room)
  }

  total
}

fn Day.minutes_waited(self, party: Size, offer: Offer) -> Int {
  var since = max(Int(@housekeeping.hotel.parties[party].arrival), @demand.now)
  if @demand.due[party] is some(due) and offer.ready_at > due { since = min(since, due) }
  max(max(offer.ready_at, @demand.now) - since, 0)
}
