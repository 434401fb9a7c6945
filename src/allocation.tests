import random
import ./fixtures {
  at_noon, crowded_hotel, expected, late_hotel, minute, promised, random_hotel, room, time, vip,
  waiting,
}
import ./model { indexes }
import ./planner

fn serve_all(hotel: Hotel, ready_at: [Int?]) -> Matching {
  demand = Demand(hotel)
  var matching = demand.serve_promises(ready_at)
  demand.serve_arrivals(edit matching)
  matching
}

// Takes each room's ready time and its one feature, if any. Returns each party's room.
fn rooms_for(take parties: List<Party>, supply: [(Str, Str)]) -> List<Size?> {
  rooms = supply.map(((_, feature)) => room("101", :dirty, feature.words().map(word => "{word}")))
  ready_at: List<Int?> = supply.map(((at, _)) => minute(at))
  serve_all(at_noon(rooms, parties), ready_at).held.map(offer => offer?.room)
}

test "like guests are served in the order that they came, and then as they're listed" {
  parties = [
    waiting("b", "11:30"),
    waiting("c", "11:30"),
    waiting("a", "11:00"),
    expected("d", "12:10"),
  ]
  expect rooms_for(parties, [("13:00", ""), ("12:30", ""), ("12:00", "")]) == [1, 0, 2, none]
}

test "an early guest has the ready room only if the promise can be kept with another" {
  parties = [waiting("early", "09:00"), promised("later", "13:00")]
  expect rooms_for(parties, [("12:00", ""), ("13:00", "")]) == [0, 1]
  expect rooms_for(parties, [("12:00", ""), ("13:01", "")]) == [1, 0]
  expect rooms_for(parties, [("12:00", "")]) == [none, 0]
}

test "a promise doesn't let an early guest break another" {
  early = Party { ..waiting("early", "09:00"), promised: time("15:00") }
  expect rooms_for([early, promised("later", "13:00")], [("12:00", ""), ("14:00", "")]) == [1, 0]
}

test "coming early doesn't decide between equal promises" {
  early = Party { ..waiting("early", "09:00"), promised: time("13:00") }
  expect rooms_for([promised("first", "13:00"), early], [("12:00", "")]) == [0, none]
}

test "of two promises that have passed, the earlier wins, whoever came first" {
  first = Party { ..waiting("first", "11:20"), promised: time("11:30") }
  earlier = Party { ..waiting("earlier", "11:50"), promised: time("11:00") }
  expect rooms_for([first, earlier], [("12:00", "")]) == [none, 0]
}

test "the earlier promise still wins after another has given way to house one more party" {
  parties = [("a", "12:00"), ("b", "12:00"), ("c", "12:20"), ("d", "12:20"), ("e", "12:30")].map(
    ((name, at)) => promised(name, at, [name])
  )
  supply = [("12:00", "a b c"), ("12:20", "a b c d"), ("12:40", "a"), ("13:20", "b e")]
  expect rooms_for(parties, supply) == [2, 0, 1, none, 3]
}

test "a missed promise comes after those that can be kept, and before early guests" {
  missed = Party { ..waiting("missed", "11:00"), promised: time("11:30") }
  parties = [waiting("early", "09:00"), missed, promised("later", "12:10")]
  expect rooms_for(parties, [("12:00", ""), ("12:30", ""), ("13:00", "")]) == [2, 1, 0]
}

test "a promised guest who is overdue keeps their room" {
  parties = [waiting("early", "09:00"), promised("overdue", "11:00"), promised("later", "12:10")]
  expect rooms_for(parties, [("12:00", "")]) == [none, 0, none]
}

test "a rare room is saved for a later guest who'd wait longer for another" {
  parties = [waiting("any", "11:50"), expected("wheelchair", "12:30", ["accessible"])]
  expect rooms_for(parties, [("12:00", "accessible"), ("20:00", "")]) == [1, 0]
  expect rooms_for(parties, [("12:00", "accessible"), ("12:20", ""), ("17:00", "accessible")])
    == [1, 0]
  expect rooms_for(parties, [("12:00", "accessible"), ("13:20", ""), ("12:40", "accessible")])
    == [0, 2]
}

test "the plainest room goes first" {
  expect rooms_for([waiting("a", "11:00")], [("12:00", "view"), ("12:00", "")]) == [1]
}

test "VIPs are served ahead of like guests, and in the order that they came" {
  parties = [waiting("a", "09:00"), vip(waiting("b", "11:50")), vip(waiting("c", "11:40"))]
  expect rooms_for(parties, [("12:00", ""), ("12:30", ""), ("13:00", "")]) == [2, 1, 0]
  expect rooms_for(parties, [("12:00", ""), ("12:30", "")]) == [none, 1, 0]
}

test "a VIP who isn't here yet goes ahead of nobody, even if they're overdue" {
  parties = [waiting("a", "11:59"), vip(expected("b", each("11:00", "12:10")))]
  expect rooms_for(parties, [("12:00", ""), ("12:30", "")]) == [0, 1]
}

test "a VIP has a rare room to save a minute, however long another guest then waits" {
  parties = [waiting("wheelchair", "09:00", ["accessible"]), vip(waiting("any", "11:50"))]
  expect rooms_for(parties, [("12:00", "accessible"), ("12:01", ""), ("20:00", "accessible")])
    == [2, 0]
}

test "a VIP waits so that one more party has a room, but not just to change who has" {
  parties = [waiting("ramp", "09:00", ["ramp"]), vip(waiting("any", "11:50"))]
  supply = [("12:00", "ramp"), ("13:00", "view")]
  expect rooms_for(parties, supply) == [0, 1]
  expect rooms_for(parties + [waiting("view", "11:00", ["view"])], supply) == [none, 0, 1]
}

test "a VIP breaks no promise, and takes no room that a promised guest needs" {
  parties = [vip(waiting("early", "09:00")), promised("later", "13:00")]
  expect rooms_for(parties, [("12:00", ""), ("13:00", "")]) == [0, 1]
  expect rooms_for(parties, [("12:00", ""), ("13:01", "")]) == [1, 0]
  expect rooms_for(parties, [(each("12:00", "14:00"), "")]) == [none, 0]
}

test "an early VIP makes no missed promise later, whether or not they have one" {
  missed = Party { ..waiting("missed", "11:00"), promised: time("11:30") }
  early = Party { ..vip(waiting("early", "09:00")), promised: each(none, time("12:10")) }
  expect rooms_for([early, missed], [("12:30", ""), ("13:00", "")]) == [1, 0]
}

test "a VIP whose promise has passed goes ahead of other late guests, but leaves none out" {
  first = Party { ..waiting("first", "11:00"), promised: time("11:00") }
  late = Party { ..vip(waiting("late", "11:50")), promised: time(each("11:30", "12:00")) }
  expect rooms_for([first, late], [("12:30", ""), ("13:00", "")]) == [1, 0]
  expect rooms_for([first, late], [("12:30", "")]) == [0, none]
}

test "a late VIP waits so that one more party has a room, and not so that another is less late" {
  late = Party { ..vip(waiting("late", "11:50")), promised: time("11:50") }
  first = Party { ..waiting("first", "11:00"), promised: time("11:00") }
  rooms = [room("101", :ready, ["ramp"]), room("102", :cleaned(time("11:55")))]
  third = room("103", :cleaned(time("11:58")))
  made = planner.plan(at_noon(rooms + [third], [first, late, expected("ramp", "15:00", ["ramp"])]))
  expect made.answers.map(answer => if answer is :placed(stay) { stay.room } else { -1 })
    == [2, 1, 0]
}

test "of two promises, the earlier wins even against a VIP's" {
  later = Party { ..vip(waiting("later", "09:00")), promised: time("13:10") }
  expect rooms_for([later, promised("first", "13:00")], [("12:00", "")]) == [none, 0]
  expect rooms_for([later, promised("first", "13:00")], [("12:00", ""), ("14:00", "")]) == [1, 0]
}

// Every way to give the parties different rooms that they can use, or no room, as ready times.
fn all_outcomes(hotel: Hotel, parties: [Party], ready_at: [Int?]) -> List<List<Int?>> {
  party = parties.last() else return [[]]
  others = parties[..parties.size - 1]
  var outcomes = all_outcomes(hotel, others, ready_at).map(outcome => outcome + [none])
  for index, candidate in hotel.rooms {
    at = ready_at[index] else continue
    if (party.room else candidate.number) != candidate.number { continue }
    if party.needs.any(need => not candidate.features.has(need)) { continue }
    var rest = copy ready_at
    rest[index] = none
    for outcome in all_outcomes(hotel, others, rest) { outcomes.push(outcome + [at]) }
  }

  outcomes
}

fn is_kept(hotel: Hotel, party: Party, ready_at: Int?) -> Bool {
  promise = party.promised else return false
  at = ready_at else return false
  at <= Int(promise) or at <= Int(if party.is_here { party.arrival } else { hotel.now })
}

fn promises_kept(hotel: Hotel, outcome: [Int?]) -> Int {
  indexes(outcome.size).count(party => is_kept(hotel, hotel.parties[party], outcome[party]))
}

fn waits_longest_first(hotel: Hotel, outcome: [Int?]) -> List<Int> {
  var waits = List<Int>()
  for index, party in hotel.parties {
    since = if party.is_here or party.arrival > hotel.now { party.arrival } else { hotel.now }
    if outcome[index] is some(at) { waits.push(max(at - Int(since), 0)) }
  }

  waits.sorted().reversed()
}

fn random_ready_times(seed: Int) -> List<Int?> {
  var rng = random.new(seed)
  List.filled_by(5, _ => if rng.chance(0.2) { none } else { 12 * 60 + 20 * rng.below(6) })
}

test "no other way to share the rooms keeps more promises" {
  for seed in 0..1000 {
    hotel = random_hotel(seed, 5, 5, 0)
    ready_at = random_ready_times(seed + 1)
    outcome = serve_all(hotel, ready_at).held.map(offer => offer?.ready_at)
    others = all_outcomes(hotel, hotel.parties, ready_at)
    expect others.has(outcome)
    expect others.all(other => promises_kept(hotel, other) <= promises_kept(hotel, outcome))
  }
}

test "without promises, no other way houses more parties, or the same with a shorter longest wait" {
  for seed in 0..1000 {
    var hotel = random_hotel(seed, 5, 5, 0)
    for edit party in hotel.parties { party.promised = none }
    ready_at = random_ready_times(seed + 1)
    outcome = serve_all(hotel, ready_at).held.map(offer => offer?.ready_at)
    waits = waits_longest_first(hotel, outcome)
    for other in all_outcomes(hotel, hotel.parties, ready_at) {
      other_waits = waits_longest_first(hotel, other)
      expect other_waits.size <= waits.size
      if other.map(at => at is none) == outcome.map(at => at is none) {
        expect other_waits.first_items(1) >= waits.first_items(1)
      }
    }
  }
}

// Visits what each of some crowded hotels is told, and every way to share the rooms that its plan
// makes ready.
fn for_each_plan(check: fn(Hotel, [Int?], [List<Int?>])) {
  for seed in 0..2000 {
    for hotel in [crowded_hotel(seed, 6, 6, seed % 3), late_hotel(seed, 5, 6, seed % 3)] {
      made = planner.plan(hotel)
      ready_at = model.ready_times(hotel, model.lists_of(made))
      check(hotel, model.told_times(hotel, made), all_outcomes(hotel, hotel.parties, ready_at))
    }
  }
}

// Higher is better, and each field outweighs those after it.
data Merit {
  kept: Int,
  housed: Int,
  fates: List<(Bool, Bool)>,  // is each promise kept, and is there a room? The earliest is first.
}

Merit is Ordered

fn merit(hotel: Hotel, outcome: [Int?]) -> Merit {
  fates = indexes(outcome.size)
    .filter_map(party => (Int(try hotel.parties[party].promised), party))
    .sorted()
    .map(
      ((_, party)) => (
        is_kept(hotel, hotel.parties[party], outcome[party]),
        outcome[party] is not none,
      )
    )
  Merit { kept: fates.count(fate => fate.0), housed: fates.count(fate => fate.1), fates }
}

test "the most promises are kept, then the most of their parties have rooms, then the earlier wins" {
  set_time_limit(120s)
  for_each_plan((hotel, told, others) => {
    expect merit(hotel, told) == others.map(other => merit(hotel, other)).max()
  })
}

fn housed(outcome: [Int?]) -> Int { outcome.count(at => at is not none) }

test "nobody is told that no room is left, if there's a way to keep the same promises and house more" {
  set_time_limit(120s)
  for_each_plan((hotel, told, others) => {
    for other in others {
      if merit(hotel, other) == merit(hotel, told) { expect housed(other) <= housed(told) }
    }
  })
}

// Returns how late each party is whose promise is missed, and 0 for the rest.
fn lateness(hotel: Hotel, outcome: [Int?]) -> List<Int> {
  List.filled_by(outcome.size, party => {
    promise = hotel.parties[party].promised else return 0
    at = outcome[party] else return 0
    if is_kept(hotel, hotel.parties[party], at) {
      0
    } else {
      max(at, Int(hotel.now)) - Int(promise)
    }
  })
}

test "no guest could be less late, unless another were later or fewer had rooms" {
  set_time_limit(120s)
  for_each_plan((hotel, told, others) => {
    late = lateness(hotel, told)
    for other in others {
      if housed(other) < housed(told) or merit(hotel, other) != merit(hotel, told) { continue }
      other_late = lateness(hotel, other)
      expect other_late == late or indexes(late.size).any(party => other_late[party] > late[party])
    }
  })
}

test "with VIPs, no other sharing keeps more promises, houses more, or makes a late guest less late" {
  set_time_limit(120s)
  for seed in 0..2000 {
    hotel = fixtures.with_vips(seed, late_hotel(seed, 6, 6, seed % 3))
    made = planner.plan(hotel)
    (told, ready_at) =
      (model.told_times(hotel, made), model.ready_times(hotel, model.lists_of(made)))
    late = lateness(hotel, told)
    due_vips = indexes(6).filter(index => {
      party = hotel.parties[index]
      party.is_vip and party.is_here and party.promised is some(at) and at <= hotel.now
    })

    for other in all_outcomes(hotel, hotel.parties, ready_at) {
      expect merit(hotel, other) <= merit(hotel, told)
      if merit(hotel, other) < merit(hotel, told) { continue }
      expect housed(other) <= housed(told)
      if housed(other) < housed(told) { continue }
      other_late = lateness(hotel, other)
      for parties in [due_vips, indexes(6)] {
        expect parties.all(party => other_late[party] == late[party])
          or parties.any(party => other_late[party] > late[party])
      }
    }
  }
}

// Each party needs a feature of its own, so that any pattern of suitable rooms can come up.
fn tangled_hotel(seed: Int) -> Hotel {
  var rng = random.new(seed), hotel = crowded_hotel(seed, 5, 7, 0)
  for edit party in hotel.parties {
    party.room = none
    party.needs = [party.name]
    for edit room in hotel.rooms {
      if rng.chance(0.35) { room.features.push(party.name) }
    }
  }

  hotel
}

test "promises are shared by rule 7 however the needs overlap, and whenever the rooms are ready" {
  set_time_limit(120s)
  has_past_promises = each(false, true)
  for seed in 0..4000 {
    var hotel = tangled_hotel(seed), ready_at = random_ready_times(seed + 1)
    if has_past_promises {
      hotel = fixtures.with_past_promises(seed, hotel)
      ready_at = ready_at.map(at => (try at) - 60)
    }

    outcome = serve_all(hotel, ready_at).held.map(offer => offer?.ready_at)
    others = all_outcomes(hotel, hotel.parties, ready_at)
    expect merit(hotel, outcome) == others.map(other => merit(hotel, other)).max()
  }
}

// Lower is better: more parties have rooms, then the earlier VIPs do, then their longest waits are
// shorter, and then the earlier of the rest have rooms. A tie goes to the first listed.
fn vip_demerit(hotel: Hotel, outcome: [Int?]) -> (Int, List<Bool>, List<(Int, Int)>, List<Bool>) {
  in_order = indexes(outcome.size).sorted_by(index => {
    party = hotel.parties[index]
    Int(if party.is_here { party.arrival } else { max(party.arrival, hotel.now) })
  })

  vips = in_order.filter(party => hotel.parties[party].is_vip and hotel.parties[party].is_here)
  waits =
    vips.filter_map(party => ((try outcome[party]) - Int(hotel.parties[party].arrival), -party))
  (
    -housed(outcome),
    vips.map(party => outcome[party] is none),
    waits.sorted().reversed(),
    in_order.map(party => outcome[party] is none),
  )
}

test "no other sharing does better by the VIPs, with as many housed and no promised guest worse off" {
  set_time_limit(120s)
  is_tangled = each(false, true)
  for seed in 0..3000 {
    given = if is_tangled { tangled_hotel(seed) } else { random_hotel(seed, 5, 6, 0) }
    var hotel = fixtures.with_vips(seed, given)
    for index, edit party in hotel.parties {
      if index >= seed % 4 { party.promised = none }
    }

    ready_at = random_ready_times(seed + 1)
    told = serve_all(hotel, ready_at).held.map(offer => offer?.ready_at)
    late = lateness(hotel, told)
    fair = all_outcomes(hotel, hotel.parties, ready_at).filter(other => {
      merit(hotel, other) == merit(hotel, told) and lateness(hotel, other) == late
    })

    expect vip_demerit(hotel, told) == fair.map(other => vip_demerit(hotel, other)).min()
  }
}
