// Runs each stage of the search for the hotel as it is, and for the hotel without its VIPs' marks.
import ./days { Day }
import ./drafts { Draft }
import ./early_guests
import ./hotel { Hotel, Policy }
import ./marks
import ./pledges { Pledge }
import ./search
import ./terms { Terms }

// A second search can take as long as the first, so it's left out where that would be noticed.
const max_parties_searched_twice = 50

// The highest `redirect_minutes` that a policy can have.
const whole_day = 24 * 60

// With no VIP in the lobby, the two are the same.
pub data Drafts { marked: Draft, unmarked: Draft }

// Plans for the hotel without its early guests.
pub fn promises_alone(hotel: Hotel) -> Drafts {
  punctual = early_guests.remove(hotel)
  steady = steady_drafts(punctual)
  plain = marks.remove(punctual)
  if marks.vips_in_lobby(punctual).is_empty() {
    marked = search.promises_alone(Day(punctual), steady?.marked.lists, none)
    return Drafts { marked, unmarked: marked }
  }

  unmarked = search.promises_alone(Day(plain), steady?.unmarked.lists, none)
  Drafts { marked: search.promises_alone(Day(punctual), steady?.marked.lists, unmarked), unmarked }
}

// Fits the early guests into the drafts for the promises alone.
pub fn with_early_guests(hotel: Hotel, alone: Drafts) -> Drafts {
  spec start = early_guests.carry_over(Day(hotel), alone.marked)
  claim early_guests.carry_over(Day(hotel), alone.marked) returns _
  claim search.undelayed(Day(hotel), start) returns _
  claim Terms {
    pledge: Pledge {
      held: start.matching.held,
      housed: search.undelayed(Day(hotel), start).housed(),
    },
    steady: steady_lists(hotel),
  }.are_met_by(Day(hotel), result.marked)

  steady = steady_drafts(hotel)
  day = Day(hotel)
  promises = early_guests.carry_over(day, alone.marked)
  if marks.vips_in_lobby(hotel).is_empty() {
    marked = search.best_draft(day, promises, steady?.marked.lists, none)
    return Drafts { marked, unmarked: marked }
  }

  plain = Day(marks.remove(hotel))
  unmarked = search.best_draft(
    plain,
    early_guests.carry_over(plain, alone.unmarked),
    steady?.unmarked.lists,
    none,
  )
  Drafts { marked: search.best_draft(day, promises, steady?.marked.lists, unmarked), unmarked }
}

// Returns the drafts whose lists are the `steady` ones of `Terms`.
fn steady_drafts(hotel: Hotel) -> Drafts? {
  if hotel.parties.size > max_parties_searched_twice { return none }
  if hotel.policy.redirect_minutes == whole_day { return none }

  reluctant = Hotel { ..hotel, policy: Policy { ..hotel.policy, redirect_minutes: whole_day } }
  alone = promises_alone(reluctant)
  if early_guests.are_in(hotel) { with_early_guests(reluctant, alone) } else { alone }
}

pub fn steady_lists(hotel: Hotel) -> List<List<Size>>? { steady_drafts(hotel)?.marked.lists }
