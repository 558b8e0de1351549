// Angles. They're whole tenths of a degree, so that the rules can be exact and proved.

// Clockwise from north.
pub type Direction = Int where 0 <= it < 3600

// From a vessel's bow, or from some other direction. Starboard is positive and port is negative.
pub type Offset = Int where -1800 < it <= 1800

// A direction in whole degrees, as the trainee reads it.
pub type Reading = Int where 0 <= it < 360

pub fn direction(tenths: Int) -> Direction { tenths.floor_mod(3600) }

pub fn reciprocal(of: Direction) -> Direction {
  claim (result - of).abs() == 1800

  if of < 1800 { of + 1800 } else { of - 1800 }
}

// Returns the shorter turn from one direction to another.
pub fn turn(from: Direction, to: Direction) -> Offset {
  claim (from + result).floor_mod(3600) == to

  change = to - from
  if change > 1800 { change - 3600 } else if change <= -1800 { change + 3600 } else { change }
}

pub fn reading(of: Direction) -> Reading {
  claim turn(of, result * 10).abs() <= 5

  if of >= 3595 { 0 } else { (of + 5) / 10 }
}

// Writes a direction in three figures, as in 047°.
pub fn three_figures(of: Direction) -> Text { "{reading(of).zero_pad(3)}°" }

expect turn(3500, 100) == 200 and turn(100, 3500) == -200
expect turn(0, 1800) == 1800 and turn(1800, 0) == 1800
expect direction(-1) == 3599 and reciprocal(2700) == 900
expect three_figures(474) == "047°" and three_figures(3595) == "000°"
