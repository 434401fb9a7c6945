// Shares a hotel's next clean rooms among early arrivals and promised check-ins.
//
// This is all that another project sees of the library. Build a Hotel or read one as JSON, and give
// it to `plan`.
pub module

import ./src/clock
import ./src/hotel
import ./src/planner
import ./src/rounds

// What the planner is told.
pub type Hotel = hotel.Hotel
pub type Room = hotel.Room
pub type RoomState = hotel.RoomState
pub type Party = hotel.Party
pub type Attendant = hotel.Attendant
pub type Unfinished = hotel.Unfinished
pub type Break = hotel.Break
pub type Policy = hotel.Policy
pub type Time = clock.Time
pub type Name = hotel.Name
pub type Floor = hotel.Floor
pub type Minutes = hotel.Minutes
pub type TaskMinutes = hotel.TaskMinutes

// What it says.
pub type Plan = planner.Plan
pub type Answer = planner.Answer
pub type Placement = planner.Placement
pub type Round = rounds.Round
pub type Stop = rounds.Stop
pub type Rest = rounds.Rest
pub type Problem = hotel.Problem

// Says who gets which room and who cleans what. Fails if the hotel contradicts itself.
pub fn plan(given: Hotel) -> Plan fails Problem { planner.plan(given) }

// Reads a time from "00:00" to "47:59".
pub fn parse_time(text: Str) -> Time? { clock.parse(text) }

// Writes one of a plan's times, which are minutes after midnight, as HH:MM.
pub fn format_time(minutes: Int) -> Text { clock.format(minutes) }
