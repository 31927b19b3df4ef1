// The ship's rules, and what each asks of a window. Every length is in minutes.

pub module

import ./span { minutes_per_day, minutes_per_week }

pub type DayMinutes = Int where 0 <= it <= minutes_per_day
pub type WeekMinutes = Int where 0 <= it <= minutes_per_week
pub type Pieces = Int where it >= 1

pub data Rules {
  daily_rest: DayMinutes,    // The least rest in any day.
  weekly_rest: WeekMinutes,  // The least rest in any week.
  longest_rest: DayMinutes,  // Any day has to hold an unbroken rest that's this long.
  max_pieces: Pieces,        // The daily rest has to be found in this many pieces.
}

pub type Rule = daily_total | weekly_total | longest | pieces

// Every rule has this shape: in any `window` minutes, the longest `pieces` rests add up to at least
// `needed`. If `pieces` is none, they all count.
pub data Demand { window: WeekMinutes, pieces: Pieces?, needed: WeekMinutes }
  where 0 < window, needed <= window

pub fn Rules.demand(self, rule: Rule) -> Demand {
  // Every other claim about a rule goes through this function, so it's held to the ship's numbers.
  claim result.window == if rule is :weekly_total { 168 * 60 } else { 24 * 60 }
  claim match rule {
    :daily_total => result.needed == @daily_rest and result.pieces is none
    :weekly_total => result.needed == @weekly_rest and result.pieces is none
    :longest => result.needed == @longest_rest and result.pieces == 1
    :pieces => result.needed == @daily_rest and result.pieces == @max_pieces
  }

  match rule {
    :daily_total => Demand { window: minutes_per_day, pieces: none, needed: @daily_rest }
    :weekly_total => Demand { window: minutes_per_week, pieces: none, needed: @weekly_rest }
    :longest => Demand { window: minutes_per_day, pieces: 1, needed: @longest_rest }
    :pieces => Demand { window: minutes_per_day, pieces: @max_pieces, needed: @daily_rest }
  }
}
