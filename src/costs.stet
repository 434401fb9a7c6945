// What a set of lists costs the guests, in the terms that a search compares.

// Lower is better, and each field outweighs those after it.
pub data Cost {
  missed_deadlines: Int = 0,
  roomless: Int = 0,
  precedence: Int = 0,  // of the roomless, or it would pay to leave out whoever has waited longest
  vip_minutes: Int = 0,
  passed_over: Int = 0,  // the precedence of the roomless who come after the VIPs
  minutes: Int = 0,      // everyone's, with the VIPs'
}

pub Cost is Ordered

pub fn Cost.plus(self, other: Cost) -> Cost {
  Cost {
    missed_deadlines: @missed_deadlines + other.missed_deadlines,
    roomless: @roomless + other.roomless,
    precedence: @precedence + other.precedence,
    vip_minutes: @vip_minutes + other.vip_minutes,
    passed_over: @passed_over + other.passed_over,
    minutes: @minutes + other.minutes,
  }
}

pub fn Cost.minus(self, other: Cost) -> Cost {
  Cost {
    missed_deadlines: @missed_deadlines - other.missed_deadlines,
    roomless: @roomless - other.roomless,
    precedence: @precedence - other.precedence,
    vip_minutes: @vip_minutes - other.vip_minutes,
    passed_over: @passed_over - other.passed_over,
    minutes: @minutes - other.minutes,
  }
}

pub fn Cost.without_waits(self) -> Cost { Cost { ..self, vip_minutes: 0, minutes: 0 } }

// Leaves out what only counts after the VIPs' waits.
pub fn Cost.for_vips(self) -> Cost { Cost { ..self, passed_over: 0, minutes: 0 } }
