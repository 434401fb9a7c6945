// Runs each stage of the search for the hotel as it is, and for the hotel without its VIPs' marks.
import ./arrival_search
import ./days { Day }
import ./drafts { Draft }
import ./early_guests
import ./endings { Ending }
import ./hotel { Hotel, Policy }
import ./pledges { Pledge }
import ./promise_search
import ./terms { Terms }
import ./vip_marks

// A second search can take as long as the first, so it's left out where that would be noticed.
const max_parties_searched_twice = 50

// The highest `redirect_minutes` that a policy can have.
const whole_day = 24 * 60

// With no VIP in the lobby, the two are the same.
pub data Drafts { marked: Draft, unmarked: Draft }

// Plans for the hotel without its early guests.
pub fn promises_alone(hotel: Hotel) -> Drafts {
  punctual = early_guests.remove(hotel)
  steady = steady_drafts(punctual)
  plain = vip_marks.remove(punctual)
  if vip_marks.vips_in_lobby(punctual).is_empty() {
    marked = first_stage(Day(punctual), steady?.marked.lists, none)
    return Drafts { marked, unmarked: marked }
  }

  unmarked = first_stage(Day(plain), steady?.unmarked.lists, none)
  Drafts { marked: first_stage(Day(punctual), steady?.marked.lists, unmarked), unmarked }
}

// Fits the early guests into the drafts for the promises alone.
pub fn with_early_guests(hotel: Hotel, alone: Drafts) -> Drafts {
  claim pledge_after(Day(hotel), alone.marked) returns _
  claim Terms {
    pledge: pledge_after(Day(hotel), alone.marked),
    steady: steady_lists(hotel),
  }.are_met_by(Day(hotel), result.marked)

  steady = steady_drafts(hotel)
  day = Day(hotel)
  if vip_marks.vips_in_lobby(hotel).is_empty() {
    marked = second_stage(day, alone.marked, steady?.marked.lists, none)
    return Drafts { marked, unmarked: marked }
  }

  plain = Day(vip_marks.remove(hotel))
  unmarked = second_stage(plain, alone.unmarked, steady?.unmarked.lists, none)
  Drafts { marked: second_stage(day, alone.marked, steady?.marked.lists, unmarked), unmarked }
}

// Plans for a day on which nobody comes before a promised time, or without one.
fn first_stage(day: Day, steady: List<List<Size>>?, unmarked: Draft?) -> Draft {
  claim Terms { pledge: Pledge.empty(day), steady }.are_met_by(day, result)

  terms = Terms { pledge: Pledge.empty(day), steady }
  var draft = promise_search.first_try(day)
  loop {
    ending = Ending { day, terms, dead_end: draft.lists }
    tidied = ending.tidy(draft)
    draft = promise_search.next_try(day, draft, tidied) else return ending.finish(tidied, unmarked)
  }
}

// Fits the early guests into the first stage's draft. A guest whose promise is missed is only made
// later once all else has failed to find others rooms.
fn second_stage(day: Day, alone: Draft, steady: List<List<Size>>?, unmarked: Draft?) -> Draft {
  claim pledge_after(day, alone) returns _
  claim Terms { pledge: pledge_after(day, alone), steady }.are_met_by(day, result)

  start = arrival_search.carry_over(day, alone)
  undelayed = arrival_search.undelayed(day, start)
  terms = Terms { pledge: Pledge { held: start.matching.held, housed: undelayed.housed() }, steady }
  ending = Ending { day, terms, dead_end: start.lists }
  ending.finish(ending.tidy(arrival_search.house_most(day, undelayed)), unmarked)
}

// Returns what the second stage owes the promised guests. Only claims call this.
pub fn pledge_after(day: Day, alone: Draft) -> Pledge {
  start = arrival_search.carry_over(day, alone)
  Pledge { held: start.matching.held, housed: arrival_search.undelayed(day, start).housed() }
}

// Returns the drafts whose lists are the `steady` ones of `Terms`.
fn steady_drafts(hotel: Hotel) -> Drafts? {
  if hotel.parties.size > max_parties_searched_twice { return none }
  if hotel.policy.redirect_minutes == whole_day { return none }

  reluctant = Hotel { ..hotel, policy: Policy { ..hotel.policy, redirect_minutes: whole_day } }
  alone = promises_alone(reluctant)
  if early_guests.are_in(hotel) { with_early_guests(reluctant, alone) } else { alone }
}

pub fn steady_lists(hotel: Hotel) -> List<List<Size>>? { steady_drafts(hotel)?.marked.lists }
