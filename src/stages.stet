// The order of planning.
//
// The first stage plans for the promises alone, with the early guests taken out. The second fits
// them in, and has to honor what the first gave the promised guests. Each stage searches for lists,
// and then has the same ending, which is in endings.stet:
// 1. Take back the redirections that don't pay.
// 2. Get the VIPs sooner rooms.
// 3. Take a last look for a free change, or one more promise.
// 4. Undo any harm that the VIPs' marks did.
//
// Steps 1 and 4 compare the draft with those of two other hotels, so the stage is run for those
// first. One is reluctant to redirect, and the other has no party marked as a VIP.
import ./arrival_search
import ./days { Day }
import ./drafts { Draft }
import ./early_guests
import ./endings { Ending }
import ./hotel { Hotel, Policy }
import ./pledges { Pledge }
import ./promise_search
import ./terms { Terms }
import ./vip_marks

// A second search can take as long as the first, so it's left out where that would be noticed.
const max_parties_searched_twice = 50

// The highest `redirect_minutes` that a policy can have.
const whole_day = 24 * 60

// A stage's draft for the hotel as it is, and for the hotel with no party marked as a VIP. With no
// VIP in the lobby, the two are the same.
pub data Drafts { marked: Draft, unmarked: Draft }

// Runs both stages, or just the first if no guest is early.
pub fn best_drafts(hotel: Hotel) -> Drafts {
  alone = promises_alone(hotel)
  if early_guests.are_in(hotel) { with_early_guests(hotel, alone) } else { alone }
}

pub fn promises_alone(hotel: Hotel) -> Drafts {
  punctual = early_guests.remove(hotel)
  with_and_without_marks(punctual, none, steady_drafts(punctual))
}

pub fn with_early_guests(hotel: Hotel, alone: Drafts) -> Drafts {
  claim pledge_after(Day(hotel), alone.marked) returns _
  claim Terms {
    pledge: pledge_after(Day(hotel), alone.marked),
    steady: steady_lists(hotel),
  }.are_met_by(Day(hotel), result.marked)

  with_and_without_marks(hotel, alone, steady_drafts(hotel))
}

// Runs the stage that comes after `earlier`, which is none for the first.
fn with_and_without_marks(hotel: Hotel, earlier: Drafts?, steady: Drafts?) -> Drafts {
  var unmarked: Draft? = none
  if not vip_marks.vips_in_lobby(hotel).is_empty() {
    unmarked = stage(Day(vip_marks.remove(hotel)), earlier?.unmarked, steady?.unmarked.lists, none)
  }

  marked = stage(Day(hotel), earlier?.marked, steady?.marked.lists, unmarked)
  Drafts { marked, unmarked: unmarked else marked }
}

fn stage(day: Day, earlier: Draft?, steady: List<List<Size>>?, unmarked: Draft?) -> Draft {
  alone = earlier else return first_stage(day, steady, unmarked)
  second_stage(day, alone, steady, unmarked)
}

// Plans for a day on which nobody comes before a promised time, or without one.
fn first_stage(day: Day, steady: List<List<Size>>?, unmarked: Draft?) -> Draft {
  claim Terms { pledge: Pledge.empty(day), steady }.are_met_by(day, result)

  terms = Terms { pledge: Pledge.empty(day), steady }
  var draft = promise_search.first_try(day)
  loop {
    ending = Ending { day, terms, dead_end: draft.lists }
    tidied = ending.tidy(draft)
    draft = promise_search.next_try(day, draft, tidied) else return ending.finish(tidied, unmarked)
  }
}

// Fits the early guests into the first stage's draft. A guest whose promise is missed is only made
// later once all else has failed to find others rooms.
fn second_stage(day: Day, alone: Draft, steady: List<List<Size>>?, unmarked: Draft?) -> Draft {
  claim pledge_after(day, alone) returns _
  claim Terms { pledge: pledge_after(day, alone), steady }.are_met_by(day, result)

  start = arrival_search.carry_over(day, alone)
  undelayed = arrival_search.undelayed(day, start)
  terms = Terms { pledge: Pledge { held: start.matching.held, housed: undelayed.housed() }, steady }
  ending = Ending { day, terms, dead_end: start.lists }
  ending.finish(ending.tidy(arrival_search.house_most(day, undelayed)), unmarked)
}

// Returns what the second stage owes the promised guests. Only claims call this.
pub fn pledge_after(day: Day, alone: Draft) -> Pledge {
  start = arrival_search.carry_over(day, alone)
  Pledge { held: start.matching.held, housed: arrival_search.undelayed(day, start).housed() }
}

// Returns the drafts whose lists are the `steady` ones of `Terms`. They have no such rival.
fn steady_drafts(hotel: Hotel) -> Drafts? {
  if hotel.parties.size > max_parties_searched_twice { return none }
  if hotel.policy.redirect_minutes == whole_day { return none }

  reluctant = Hotel { ..hotel, policy: Policy { ..hotel.policy, redirect_minutes: whole_day } }
  alone = with_and_without_marks(early_guests.remove(reluctant), none, none)
  if early_guests.are_in(hotel) { with_and_without_marks(reluctant, alone, none) } else { alone }
}

pub fn steady_lists(hotel: Hotel) -> List<List<Size>>? { steady_drafts(hotel)?.marked.lists }
