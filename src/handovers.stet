// Tries moving one room to any place on any list, and handing one over so that its attendant can
// clean another. Unlike a chain in rescue.stet, these may move any number of parties to other
// rooms.
import ./bottlenecks { Change, Trial }
import ./matching { Offer }

// A new list for one attendant. Any room that's new to it comes off its old list.
data Step { attendant: Size, list: List<Size>, change: Change }

// A room that could ease the draft's own bottleneck, and doesn't yet. Some such room has to, if any
// more promises are to be kept.
data Wanted {
  room: Size,
  release: Step?,  // takes it off the list that it's on now
}

// Stops at the first lists that keep more promises.
pub fn try_all(edit trial: Trial) {
  wanted = wanted_rooms(trial)
  if wanted.is_empty() { return }

  var moves = List<Step>()
  for attendant, list in trial.start.lists { moves += bring_in(trial, attendant, list, wanted) }

  for dirty in trial.day.housekeeping.left_dirty(trial.start.schedule) {
    moves += shortcuts(trial, dirty)
  }

  for move in gentlest_first(trial, moves) {
    if try_steps(edit trial, [move]) { return }
  }

  for giver, list in copy trial.start.lists {
    for room in list {
      if try_handing_over(edit trial, giver, room, wanted) { return }
    }
  }
}

fn wanted_rooms(trial: Trial) -> List<Wanted> {
  (housekeeping, start, bottleneck) = (trial.day.housekeeping, trial.start, trial.bottlenecks[0])
  housekeeping.waiting_rooms().filter_map(room => {
    if not bottleneck.is_eased_by(housekeeping.soonest(room)) { return none }
    if start.schedule.ready_at[room] is some(ready_at)
        and bottleneck.is_eased_by(Offer { room, ready_at }) {
      return none
    }

    donor = start.lists.find_where(list => list.has(room))
    Wanted {
      room,
      release: donor.map(from => step_to(trial, from, without(start.lists[from], room))),
    }
  })
}

fn try_handing_over(edit trial: Trial, giver: Size, room: Size, wanted: [Wanted]) -> Bool {
  rest = without(trial.start.lists[giver], room)
  var gives = [step_to(trial, giver, rest)] + bring_in(trial, giver, rest, wanted)

  // If the handover brings a wanted room forward, any other room may make up for what it costs.
  quicker = shortcuts(trial, room)
  hurried = [giver] + quicker.map(step => step.attendant)
  if wanted.any(one => one.release is some(release) and hurried.has(release.attendant)) {
    for dirty in trial.day.housekeeping.left_dirty(trial.start.schedule) {
      gives += insertions(trial, giver, rest, dirty, _ => true)
    }
  }

  at_best = Change { after: [trial.day.housekeeping.soonest(room)] }
  gives.retain(give => not give.list.has(room))
  for bottleneck in trial.bottlenecks {
    most = max(
      bottleneck.relief(at_best),
      quicker.map(step => bottleneck.relief(step.change)).max() else 0,
    )

    gives.retain(give => trial.allows(bottleneck, bottleneck.relief(give.change) + most))
  }

  for step in quicker {
    if step.attendant == giver and try_steps(edit trial, [step]) { return true }
  }

  if gives.is_empty() { return false }

  // Perhaps nobody has to take it.
  for give in gives {
    if try_steps(edit trial, [give]) { return true }
  }

  var takeovers = List<Step>()
  for taker, list in trial.start.lists {
    if taker != giver { takeovers += insertions(trial, taker, list, room, _ => true) }
  }

  // Most fail even with the give that suits them best, and needn't be paired with each.
  for bottleneck in trial.bottlenecks {
    most = gives.map(give => bottleneck.relief(give.change)).max() else panic("there are some")
    takeovers.retain(step => trial.allows(bottleneck, bottleneck.relief(step.change) + most))
    if takeovers.is_empty() { break }
  }

  for takeover in gentlest_first(trial, takeovers) {
    for give in gives {
      if try_steps(edit trial, [takeover, give]) { return true }
    }
  }

  // The giver may also just put the room off.
  for step in insertions(trial, giver, rest, room, _ => true) {
    if try_steps(edit trial, [step]) { return true }
  }

  false
}

// Returns each way to put a wanted room into the list in time.
fn bring_in(trial: Trial, attendant: Size, list: [Size], wanted: [Wanted]) -> List<Step> {
  wanted.flat_map(one => {
    var steps = insertions(trial, attendant, without(list, one.room), one.room, offer => {
      trial.bottlenecks[0].is_eased_by(offer)
    })

    if one.release is some(release) and release.attendant != attendant {
      for edit step in steps {
        step.change.before += release.change.before
        step.change.after += release.change.after
      }
    }

    steps
  })
}

// Returns each way to put the room into a list that makes another room on it ready sooner, as it
// can around a break. The steps don't take it off anyone else's list.
fn shortcuts(trial: Trial, room: Size) -> List<Step> {
  housekeeping = trial.day.housekeeping
  var steps = List<Step>()
  for attendant, list in trial.start.lists {
    if housekeeping.hotel.attendants[attendant].breaks.is_empty() { continue }
    rest = without(list, room)
    had = housekeeping.offers(attendant, rest)
    if had == housekeeping.offers_at_best(attendant, rest) { continue }
    steps += insertions(trial, attendant, rest, room, _ => true).filter(step => {
      step.change.after.any(offer => offer.room != room and is_sooner(offer, had))
    })
  }

  steps
}

fn is_sooner(offer: Offer, before: [Offer]) -> Bool {
  not before.any(had => had.room == offer.room and had.ready_at <= offer.ready_at)
}

// Returns each way to put the room into the list so that it fits, and is in time.
fn insertions(
  trial: Trial,
  attendant: Size,
  list: [Size],
  room: Size,
  is_in_time: fn(Offer) -> Bool,
) -> List<Step> {
  var steps = List<Step>(), longer = [room] + list
  for position in 0..=list.size {
    if position > 0 { longer.swap(position - 1, position) }
    after = trial.day.housekeeping.offers(attendant, longer)
    if after.any(offer => offer.room == room and is_in_time(offer)) {
      change = Change { before: copy trial.offers[attendant], after }
      steps.push(Step { attendant, list: copy longer, change })
    } else if not trial.day.housekeeping.may_gain_after(attendant, room, list[position..]) {
      break
    }
  }

  steps
}

fn step_to(trial: Trial, attendant: Size, take list: List<Size>) -> Step {
  before = trial.offers[attendant]
  after = trial.day.housekeeping.offers(attendant, list)
  Step { attendant, list, change: Change { before, after } }
}

fn without(list: [Size], room: Size) -> List<Size> { list.filter(other => other != room) }

// Those that redirect one more attendant come last.
fn gentlest_first(trial: Trial, steps: [Step]) -> List<Step> {
  steps.sorted_by(step => {
    trial.day.redirects(step.attendant, step.list) and not trial.start.redirected[step.attendant]
  })
}

// Returns whether the steps keep more promises.
fn try_steps(edit trial: Trial, steps: [Step]) -> Bool {
  if trial.rules_out(bottleneck => steps.sum(step => bottleneck.relief(step.change))) {
    return false
  }

  var lists = copy trial.start.lists
  for step in steps {
    for edit list in lists { list.retain(room => not step.list.has(room)) }
    lists[step.attendant] = step.list
  }

  trial.consider(lists)
  trial.best is not none
}
