// Decides who gets which room, given when each room will be ready.
//
// Promises are served first, as if there were no other guests. Everyone else shares what that
// leaves open, the VIPs first, though `serve_most` lets a missed promise be later still to house
// more of them.
import ./contest
import ./hotel { Hotel, Party, Room }
import ./matching { Matching, Offer, any_time, no_worse_by, nobody_loses }
import ./positions
import ./rules

// Later than any room is ready, and still safe to add a wait to.
pub const far_off = any_time / 2

// What the parties want. None of it depends on the schedule, so it's worked out once.
pub type Demand {
  pub readonly group_of: List<Size>,
  pub readonly suitable: List<List<Size>>,  // the rooms that meet each group's needs
  pub readonly due: List<Int?>,             // for each party
  pub readonly waits_from: List<Int>,       // for each party
  pub readonly promised: List<Size>,        // the parties with promises, earliest first
  pub readonly arrivals: List<Size>,        // all the parties, earliest first
  pub readonly vips: List<Size>,            // those that go ahead of the rest, earliest first
  pub readonly due_vips: List<Size>,        // those that go ahead of other late guests too
  pub readonly now: Int,
  room_count: Size,
}

// Each party's group has only rooms that meet its needs.
pub spec fn groups_suit(hotel: Hotel, group_of: [Size], suitable: [List<Size>]) -> Bool {
  group_of.size <= hotel.parties.size and every party in 0..group_of.size {
    group_of[party] < suitable.size
      and all_suit(hotel, suitable[group_of[party]], hotel.parties[party])
  }
}

spec fn all_suit(hotel: Hotel, rooms: [Size], party: Party) -> Bool {
  every room in rooms {
    room < hotel.rooms.size and rules.meets_needs(hotel.rooms[room], party)
  }
}

pub spec fn Demand.is_for(self, hotel: Hotel) -> Bool {
  @now == Int(hotel.now)
    and @group_of.size == hotel.parties.size
    and groups_suit(hotel, @group_of, @suitable)
    and @due.size == hotel.parties.size
    and every party in 0..@due.size { is_due_at(hotel, hotel.parties[party], @due[party]) }
}

spec fn is_due_at(hotel: Hotel, party: Party, due: Int?) -> Bool {
  if party.promised is none {
    due is none
  } else {
    due is some(time) and time == rules.due_at(hotel, party)
  }
}

// The matching's offers are of suitable rooms, at these times.
pub spec fn Demand.made(self, matching: Matching, ready_at: [Int?]) -> Bool {
  matching.now == @now
    and matching.group_of == @group_of
    and @are_true_offers(matching.offers, ready_at)
}

spec fn Demand.are_true_offers(self, offers: [List<Offer>], ready_at: [Int?]) -> Bool {
  offers.size == @suitable.size and every group in 0..offers.size {
    every offer in offers[group] {
      @suitable[group].has(offer.room)
        and offer.room < ready_at.size
        and ready_at[offer.room] == offer.ready_at
    }
  }
}

pub fn Demand.new(hotel: Hotel) -> Demand {
  claim result.is_for(hotel)

  var group_of = List<Size>(), suitable = List<List<Size>>()
  for index, party in hotel.parties {
    invariant group_of.size == index and groups_suit(hotel, group_of, suitable)

    if hotel.parties[..index].find_where(other => has_same_needs(party, other)) is some(twin) {
      group_of.push(group_of[twin])
    } else {
      group_of.push(suitable.size)
      suitable.push(suitable_rooms(hotel, party))
    }
  }

  due = hotel.parties.map(party => due_time(hotel, party))
  waits_from = hotel.parties.map(party => waiting_start(hotel, party))
  arrivals = positions.up_to(hotel.parties.size).sorted_by(party => waits_from[party])

  // Equal promises stay in the order that they're listed, so coming early can't win one.
  promised = positions.up_to(hotel.parties.size)
    .filter(party => due[party] is not none)
    .sorted_by(party => hotel.parties[party].promised.map(time => Int(time)) else any_time)
  Demand {
    group_of,
    suitable,
    due,
    waits_from,
    promised,
    arrivals,
    vips: front_of(arrivals, party => is_waiting_vip(hotel.parties[party])),
    due_vips: front_of(promised, party => is_due_vip(hotel, hotel.parties[party])),
    now: Int(hotel.now),
    room_count: hotel.rooms.size,
  }
}

fn is_waiting_vip(party: Party) -> Bool { party.is_vip and party.is_here }

// Until their promised time, a VIP is an early guest, and may make no missed promise later.
fn is_due_vip(hotel: Hotel, party: Party) -> Bool {
  is_waiting_vip(party) and party.promised is some(time) and time <= hotel.now
}

// Returns the parties that go ahead of the rest. If they all would, none does.
fn front_of(parties: [Size], goes_first: pure fn(Size) -> Bool) -> List<Size> {
  if parties.all(goes_first) { [] } else { parties.filter(goes_first) }
}

// Returns the parties in the order that they get rooms, if those run short.
pub fn Demand.queue(self) -> List<Size> {
  is_vip = @membership(@vips)
  @promised + @arrivals.filter(party => @due[party] is none).sorted_by(party => not is_vip[party])
}

// Returns a number for each party, which is higher the nearer it is to the front of the queue.
pub fn Demand.precedence(self) -> List<Int> {
  var precedence = List.filled(@due.size, 0)
  for turn, party in @queue() { precedence[party] = @due.size - turn }

  precedence
}

fn has_same_needs(a: Party, b: Party) -> Bool { a.needs == b.needs and a.room == b.room }

pub fn suits(room: Room, party: Party) -> Bool {
  if party.room is some(number) and number != room.number { return false }
  party.needs.all(need => room.features.has(need))
}

// The plainest come first, which saves special rooms for guests who haven't been heard of yet.
fn suitable_rooms(hotel: Hotel, party: Party) -> List<Size> {
  claim all_suit(hotel, result, party)

  positions.up_to(hotel.rooms.size)
    .filter(room => suits(hotel.rooms[room], party))
    .sorted_by(room => hotel.rooms[room].features.size)
}

// Returns when the room has to be ready to keep the party's promise, or none if they have none. A
// guest who comes after the promised time is only let down if the room isn't ready by then.
pub fn due_time(hotel: Hotel, party: Party) -> Int? {
  max(Int(try party.promised), Int(if party.is_here { party.arrival } else { hotel.now }))
}

// An overdue party may come at any moment, but hasn't been waiting.
pub fn waiting_start(hotel: Hotel, party: Party) -> Int {
  Int(if party.is_here { party.arrival } else { max(party.arrival, hotel.now) })
}

// Keeps as many promises as can be kept, and then gives rooms to as many promised parties as it
// can. The earlier promise wins any choice that's left, and the missed ones are as little late as
// can be.
pub fn Demand.serve_promises(self, ready_at: [Int?]) -> Matching {
  claim @made(result, ready_at)

  var matching = @meet_deadlines(@due, ready_at)
  if contest.better_choice(self, matching) is some(chosen) {
    matching = @meet_deadlines(chosen, ready_at)
  }

  @even_out_lateness(edit matching)
  matching
}

// The VIPs go first, and then give nothing back, as if they had waited longest by far.
fn Demand.even_out_lateness(self, edit matching: Matching) {
  is_vip = @membership(@due_vips)
  @put_first(edit matching, @due_vips, party => @due_of(party))
  others = @promised.filter(party => not is_vip[party])
  even_out(edit matching, others, party => if is_vip[party] {
    -far_off
  } else {
    @due[party] else far_off
  })
}

// Gives each promised party in turn a room by its deadline if it can, and then finds the rest
// rooms.
fn Demand.meet_deadlines(self, deadlines: [Int?], ready_at: [Int?]) -> Matching {
  claim @made(result, ready_at)

  var matching = Matching(@group_of, @offers(ready_at), @room_count, @now)
  for party in @promised {
    deadline = deadlines[party] else continue
    if matching.place(party, deadline, _ => any_time) { matching.protect(party, deadline) }
  }

  house(edit matching, @promised)
  matching
}

// Meets these deadlines if it can, and gives rooms to as many others as it can, however late.
pub fn Demand.house_most(self, deadlines: [Int?], ready_at: [Int?]) -> Matching {
  var matching = @meet_deadlines(deadlines, ready_at)
  house(edit matching, @vips)
  house(edit matching, @arrivals)
  matching
}

// Gives each of these parties the room that's at the same position in `held`.
pub fn Demand.adopt(self, parties: [Size], held: [Offer?], ready_at: [Int?]) -> Matching {
  require held.size == parties.size
  proved require parties.all_distinct(party => party)
  proved require every party in parties { party < @group_of.size }
  claim @made(result, ready_at)
  claim every index, party in parties {
    party < result.held.size and result.held[party] == held[index]
  }

  var matching = Matching(@group_of, @offers(ready_at), @room_count, @now)
  for index, party in parties {
    invariant every at, other in parties {
      matching.held[other] == if at < index { held[at] } else { none }
    }

    // allow(slow-guard): This looks through a party's offers to check that the room is still on
    // offer at that time. No proof shows that, and it's only done once for each party in a stage.
    if held[index] is some(offer) { matching.give(party, offer) }
  }

  matching
}

// Returns when each promised party's room has to be ready, if it's to do no worse than it does
// here.
pub fn Demand.deadlines(self, matching: Matching) -> List<Int?> {
  List.filled_by(
    @due.size,
    party => no_worse_by(try @due[party], try matching.ready_at(party), @now),
  )
}

// Does the job of `serve_arrivals`, but the parties whose promises are missed wait as much longer
// as it takes to give rooms to the most parties.
pub fn Demand.serve_most(self, take served: Matching, ready_at: [Int?]) -> Matching {
  claim @made(result, ready_at)

  var trial = served
  house_on_paper(edit trial, @arrivals.filter(party => @due[party] is none))
  @even_out_lateness(edit trial)

  @serve_by(@deadlines(trial), ready_at)
}

// Meets these deadlines if it can, and then lets everyone else in.
pub fn Demand.serve_by(self, deadlines: [Int?], ready_at: [Int?]) -> Matching {
  claim @made(result, ready_at)

  var matching = @meet_deadlines(deadlines, ready_at)
  @let_in(edit matching)
  matching
}

// Finds rooms for everyone else, and lets in the promised guests who are early.
pub fn Demand.serve_arrivals(self, edit matching: Matching) {
  require matching.held.size == @due.size
  claim spares_all(@due, matching.now, (old matching).held, matching.held)

  for party, due in @due {
    if due is some(time) { matching.protect(party, time) }
  }

  @let_in(edit matching)
}

fn Demand.let_in(self, edit matching: Matching) {
  if not @vips.is_empty() { @let_in_vips(edit matching) }
  house(edit matching, @arrivals)
  even_out(edit matching, @arrivals, party => @waits_from[party])
}

// Gives the VIPs the soonest rooms that still let the most parties be housed, and holds them to
// those times.
fn Demand.let_in_vips(self, edit matching: Matching) {
  claim nobody_loses((old matching).held, matching.held)
  claim every party, time in matching.deadline { time <= (old matching).deadline[party] }

  is_vip = @membership(@vips)
  var trial = copy matching
  house(edit trial, @vips)
  house_on_paper(edit trial, @arrivals.filter(party => @due[party] is none and not is_vip[party]))
  @put_first(edit trial, @vips, party => @waits_from[party])

  for party in @vips {
    time = trial.available_at(party) else continue
    if not matching.place(party, time, _ => any_time) { panic("the trial found a way") }
    matching.protect(party, time)
  }
}

// Evens out the waits of these VIPs, at any cost to the others that their deadlines allow. But only
// a party without a promise may be moved to an imaginary room.
//
// `even_out` lets a party be moved to any room that's ready within the VIP's wait of when its own
// wait began. So the others' waits are said to begin far in the future. From `far_off` that reaches
// the imaginary rooms, which are ready then. From half of it, it reaches only the real ones.
fn Demand.put_first(self, edit matching: Matching, vips: [Size], waits_from: pure fn(Size) -> Int) {
  is_vip = @membership(vips)
  even_out(edit matching, vips, party => {
    if is_vip[party] { return waits_from(party) }
    if @due[party] is none { far_off } else { far_off / 2 }
  })
}

// Returns for each party whether it's one of these.
pub fn Demand.membership(self, parties: [Size]) -> List<Bool> {
  var is_member = List.filled(@due.size, false)
  for party in parties { is_member[party] = true }

  is_member
}

pub fn Demand.spares(self, before: [Offer?], after: [Offer?]) -> Bool {
  require before.size == @due.size and after.size == @due.size
  claim result == spares_all(@due, @now, before, after)

  for party, due in @due {
    (some(time), some(had)) = (due, before[party]) else continue
    offer = after[party] else return false
    if offer.ready_at > no_worse_by(time, had.ready_at, @now) { return false }
  }

  true
}

pub fn Demand.keeps(self, before: [Offer?], after: [Offer?]) -> Bool {
  require before.size == @due.size and after.size == @due.size
  claim result == keeps_all(@due, before, after)

  for party, due in @due {
    (some(time), some(had)) = (due, before[party]) else continue
    offer = after[party] else return false
    if had.ready_at <= time < offer.ready_at { return false }
  }

  true
}

// No party with a promise loses its room, or is made late, or later than it was.
pub spec fn spares_all(due: [Int?], now: Int, before: [Offer?], after: [Offer?]) -> Bool {
  before.size == due.size and after.size == due.size and every party in 0..due.size {
    if due[party] is some(time) and before[party] is some(had) {
      after[party] is some(offer)
        and (offer.ready_at <= time
          or had.ready_at > time and offer.ready_at <= max(had.ready_at, now))
    }
  }
}

// No party with a promise loses its room, and no promise that was kept is missed.
pub spec fn keeps_all(due: [Int?], before: [Offer?], after: [Offer?]) -> Bool {
  before.size == due.size and after.size == due.size and every party in 0..due.size {
    if due[party] is some(time) and before[party] is some(had) {
      after[party] is some(offer) and (had.ready_at > time or offer.ready_at <= time)
    }
  }
}

pub fn Demand.due_of(self, party: Size) -> Int {
  @due[party] else panic("only a party with a promise is due")
}

fn Demand.offers(self, ready_at: [Int?]) -> List<List<Offer>> {
  claim @are_true_offers(result, ready_at)

  @suitable.map(rooms => {
    var offers = rooms.filter_map(room => Offer { room, ready_at: try ready_at[room] })
    offers.sort_by_int(offer => max(offer.ready_at, @now))
    offers
  })
}

// Gives a room to as many of the queue as it can, in order.
fn house(edit matching: Matching, queue: [Size]) {
  claim nobody_loses((old matching).held, matching.held)

  // If there's no room for one party, there's none for a later one with the same needs.
  var is_full = List.filled(matching.offers.size, false)
  for party in queue {
    group = matching.group_of[party]
    if matching.held[party] is none and not is_full[group] {
      is_full[group] = not matching.place(party, any_time, _ => any_time)
    }
  }
}

// Does the same, and adds an imaginary room for each party that has to be left out. So as others
// take back the earlier rooms, they may change who in the queue is left out, but not how many.
fn house_on_paper(edit trial: Matching, queue: [Size]) {
  house(edit trial, queue)
  left_out = queue.filter(party => trial.held[party] is none)
  trial.add_rooms(left_out.size, far_off)
  house(edit trial, left_out)
}

// The longest wait is shortened first, at the cost of any wait that stays shorter than it was. So
// like guests are served in order, and a rare room is saved for a guest who'd wait long for
// another.
fn even_out(edit matching: Matching, queue: [Size], waits_from: pure fn(Size) -> Int) {
  claim nobody_loses((old matching).held, matching.held)

  // Each step lowers the sorted list of waits, so the loop ends.
  var unsettled = copy queue
  while longest_wait(matching, unsettled, waits_from) is some((position, wait)) {
    party = unsettled[position]
    sooner = waits_from(party) + wait - 1
    is_shortened = sooner >= matching.now and matching.place(party, sooner, other => {
      // Of two equal waits, the party that's listed later takes the longer.
      waits_from(other) + if other > party { wait } else { wait - 1 }
    })

    if not is_shortened { _ = unsettled.swap_remove(position) }
  }
}

// Returns the position in `parties` of the one with the longest wait for its room, and that wait.
fn longest_wait(
  matching: Matching,
  parties: [Size],
  waits_from: pure fn(Size) -> Int,
) -> (Size, Int)? {
  var longest: (Size, Int)? = none
  for position, party in parties {
    wait = (matching.available_at(party) else continue) - waits_from(party)
    if wait <= 0 { continue }
    if longest is some((at, most)) and (wait, parties[at]) < (most, party) { continue }
    longest = (position, wait)
  }

  longest
}
