// What a finished draft has to meet, and how one is brought to meet it.
import ./days { Day }
import ./drafts { Draft }
import ./pledges { Pledge }
import ./redirections { is_paid, rivals }

// These stay the same from the end of a stage's search to its last change.
pub data Terms {
  pledge: Pledge,

  // The lists that the hotel would get if a redirection had to save a whole day of waiting. That
  // search takes another path, and may find nearly the same gain with fewer redirections, so these
  // are one of the rivals. A hotel that's too large to search twice has none.
  steady: List<List<Size>>?,
}

// The draft's redirections pay by rule 6, compared with each of its rivals.
pub spec fn Terms.are_paid_by(self, day: Day, draft: Draft) -> Bool {
  every rival in rivals(day, draft.lists, @steady) {
    is_paid(day.housekeeping.hotel, draft.matching.held, draft.redirected, rival, @pledge)
  }
}

// The draft could be published.
pub spec fn Terms.are_met_by(self, day: Day, draft: Draft) -> Bool {
  draft.is_valid(day) and @pledge.holds(day, draft) and @are_paid_by(day, draft)
}

// Takes back the redirections that don't pay.
pub fn Terms.drop_unpaid(self, day: Day, start: Draft) -> Draft {
  proved require start.is_valid(day)
  claim result.is_valid(day) and @pledge.is_passed_on(day, start, result)
  claim @are_paid_by(day, result)

  var draft = start

  // Each new draft redirects fewer attendants, so this ends.
  while @better_rival(day, draft) is some(rival) { draft = rival }

  draft
}

fn Terms.better_rival(self, day: Day, draft: Draft) -> Draft? {
  proved require draft.is_valid(day)
  claim if result is some(rival) {
    rival.is_valid(day) and rival.housed() >= draft.housed() and @pledge.permits(day, draft, rival)
  } else {
    @are_paid_by(day, draft)
  }

  for rival in take rivals(day, draft.lists, @steady) {
    if not redirections.pays(day, draft, rival) and @pledge.permits(day, draft, rival) {
      return rival
    }
  }

  none
}
