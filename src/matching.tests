// Room n is ready at time n. Each party is a group of its own.
fn matching_of(rooms_by_party: [List<Size>]) -> Matching {
  offers = rooms_by_party.map(rooms => rooms.map(room => Offer { room, ready_at: room }))
  Matching(List.filled_by(offers.size, party => party), offers, 4, 0)
}

fn Matching.rooms(self) -> List<Size?> { @held.map(offer => offer?.room) }

test "parties move along a chain to make space" {
  var matching = matching_of([[0, 1], [1, 2], [0]])
  for party in 0..3 { expect matching.place(party, any_time, _ => any_time) }
  expect matching.rooms() == [1, 2, 0]
}

test "nobody is moved past their deadline or their patience" {
  (deadline, patience, is_moved) = each((1, 1, true), (0, 1, false), (1, 0, false))
  var matching = matching_of([[0, 1], [0]])
  expect matching.place(0, any_time, _ => any_time)
  matching.protect(0, deadline)
  expect matching.place(1, any_time, _ => patience) == is_moved
  expect matching.rooms() == if is_moved { [1, 0] } else { [0, none] }
}

test "a party can swap its own room for an earlier one" {
  var matching = matching_of([[0, 1], [0, 1]])
  for party in 0..2 { expect matching.place(party, any_time, _ => any_time) }
  expect matching.place(1, 0, _ => any_time)
  expect matching.rooms() == [1, 0]
}

type Few = Int where 0 <= it < 4
data Request { group: Few, time: Few }

// Tries every way to give the requests different rooms.
fn can_all_be_met(
  requests: [Request],
  fits: [[Bool; 4]],
  taken: [Int],
  times: [Few; 4] = [0, 1, 2, 3],
) -> Bool {
  request = requests.first() else return true
  for room, time in times {
    if time > request.time or not fits[request.group][room] or taken.has(room) { continue }
    if can_all_be_met(requests[1..], fits, taken + [room], times) { return true }
  }

  false
}

test "a party is placed whenever there's any way" (fits: [[Bool; 4]; 4], requests: [Request; 6]) {
  all_offers = List.filled_by(4, room => Offer { room, ready_at: room })
  offers = fits.map(row => all_offers.filter(offer => row[offer.room]))
  var matching = Matching(requests.map(request => Size(request.group)), offers, 4, 0)
  var met = List<Request>()
  for party, request in requests {
    is_possible = can_all_be_met(met + [request], fits, [])
    expect matching.place(party, request.time, _ => any_time) == is_possible
    matching.protect(party, request.time)
    if is_possible { met.push(request) }
  }

  expect Set.of(matching.rooms().filter_map(room => room)).size == met.size
}

// It's time 2, and the rooms that are ready come in any order.
test "a party is placed whenever there's any way, even if its time is past" (
  fits: [[Bool; 4]; 4],
  times: [Few; 4],
  requests: [Request; 6],
) {
  all_offers = List
    .filled_by(4, room => Offer { room, ready_at: times[room] })
    .sorted_by(offer => max(offer.ready_at, 2))
  offers = fits.map(row => all_offers.filter(offer => row[offer.room]))
  var matching = Matching(requests.map(request => Size(request.group)), offers, 4, 2)
  var met = List<Request>()
  for party, request in requests {
    is_possible = can_all_be_met(met + [request], fits, [], times)
    expect matching.place(party, request.time, _ => any_time) == is_possible
    matching.protect(party, request.time)
    if is_possible { met.push(request) }
  }
}
