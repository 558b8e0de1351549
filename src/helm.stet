// The view from the helm: the night sky, the sea, our own rail, and her lights.
import extra/tui { Color, Frame, Style }
import ./compass { Direction, direction, turn }
import ./lights { Lamp }
import ./passages { Passage }
import ./plots { Plot, Point, nearest }
import ./rounds { Round }
import ./rules { Meeting }
import ./theme { Marks }

// In tenths of a degree.
const field_of_view = 1200

const sea: Color = :rgb(8, 18, 38)
const deck: Color = :rgb(30, 30, 36)

const deck_labels = [
  "BOW", "STARBOARD BOW", "STARBOARD BEAM", "STARBOARD QUARTER",
  "STERN", "PORT QUARTER", "PORT BEAM", "PORT BOW",
]

// What there is to see at one second. `first` is how things stood when this view began.
data Sight { first: Meeting, now: Meeting, second: Int, miles: F64, lamps: List<Lamp> }

// `horizon` is the first row of the sea.
data Camera { facing: Direction, columns: Int, rows: Int, horizon: Int }

// Where a lamp is on her. Each color that can show with another has a level of its own, apart from
// the sidelights.
data Mounting { forward: F64, to_starboard: F64 = 0.0, level: F64 }

const top_level = 4.0

table mounting(lamp: Lamp) -> Mounting {
  :upper_red or :upper_green                 => Mounting { forward: 1.5, level: top_level }
  :lower_red or :lower_green or :lower_white => Mounting { forward: 1.5, level: 3.0 }
  :aft_masthead                              => Mounting { forward: -2.5, level: 3.0 }
  :masthead                                  => Mounting { forward: 2.5, level: 2.0 }
  :starboard                                 => Mounting { forward: -1.0, to_starboard: 1.5, level: 0.0 }
  :port                                      => Mounting { forward: -1.0, to_starboard: -1.5, level: 0.0 }
  :stern                                     => Mounting { forward: -4.0, level: 0.0 }
}

pub fn draw(edit frame: Frame, round: Round, marks: Marks) {
  (question, second) = (round.question, round.second)
  sight = Sight {
    first: question.meeting(0),
    now: question.meeting(second),
    second,
    miles: question.encounter.range(second),
    lamps: question.lamps(second),
  }

  draw_sight(edit frame, sight, marks)
}

pub fn draw_run(edit frame: Frame, passage: Passage, second: Int, marks: Marks) {
  sight = Sight {
    first: passage.tracks.meeting(passage.tracks.action_second),
    now: passage.tracks.meeting(second),
    second,
    miles: passage.tracks.range(second),
    lamps: passage.lamps(second),
  }

  draw_sight(edit frame, sight, marks)
}

fn draw_sight(edit frame: Frame, sight: Sight, marks: Marks) {
  camera = Camera {
    facing: facing(sight),
    columns: frame.columns,
    rows: frame.rows,
    horizon: frame.rows * 5 / 8,
  }

  draw_sky_and_sea(edit frame, camera, sight)
  draw_compass(edit frame, camera, sight.first.bearing)
  draw_lights(edit frame, camera, sight, marks)
  draw_deck(edit frame, camera, sight.now.own.heading)
}

// The view starts between her and our bow, and only turns to keep her in sight.
fn facing(sight: Sight) -> Direction {
  drift = turn(sight.first.bearing, sight.now.bearing)
  off_center = sight.first.relative_bearing().clamp(-250, 250) + drift
  direction(sight.now.bearing - off_center.clamp(-380, 380))
}

fn Camera.column(self, bearing: Direction) -> Int {
  nearest(F64(@columns) * (0.5 + F64(turn(@facing, bearing)) / F64(field_of_view)))
}

fn Camera.bearing(self, column: F64) -> Direction {
  direction(@facing + nearest((column / F64(@columns) - 0.5) * F64(field_of_view)))
}

// A number from 0 to 999 that looks random, and is the same for the same place.
fn scatter(a: Int, b: Int) -> Int {
  mixed = (u64.wrap(a) *% 0x9e3779b97f4a7c15) ^ (u64.wrap(b) *% 0xc2b2ae3d27d4eb4f)
  Int((((mixed ^ (mixed >> 29)) *% 0xbf58476d1ce4e5b9) >> 40) % 1000)
}

fn draw_sky_and_sea(edit frame: Frame, camera: Camera, sight: Sight) {
  blank = " ".repeat(frame.columns)
  water = Style { color: :rgb(36, 58, 98), background: sea }
  for row in 0..camera.rows {
    frame.put(0, row, blank, if row < camera.horizon { theme.plain } else { water })
  }

  // No star is drawn near her, where it might be taken for a light.
  for star in 0..camera.horizon * 9 {
    bearing = direction(scatter(star, 1) * 36 / 10)
    if turn(sight.now.bearing, bearing).abs() < 200 { continue }
    row = 1 + scatter(star, 2) * (camera.horizon - 2) / 1000
    frame.put(camera.column(bearing), row, ".", theme.faint)
  }

  frame.put(0, camera.horizon, "‾".repeat(frame.columns), water)
  for row in camera.horizon + 1..camera.rows {
    roll = sight.second * (row - camera.horizon) / 24
    for column in 0..camera.columns {
      if scatter((column + roll) / 2, row) < 90 { frame.put(column, row, "~", water) }
    }
  }
}

// The pointer stays on her first bearing, so any drift shows against it.
fn draw_compass(edit frame: Frame, camera: Camera, first_bearing: Direction) {
  for mark in 0..36 {
    column = camera.column(mark * 100)
    if mark % 2 == 1 {
      frame.put(column, 0, "'", theme.faint)
    } else if 1 <= column < camera.columns - 1 {
      frame.put(column - 1, 0, (mark * 10).zero_pad(3), theme.muted)
    }
  }

  frame.put(camera.column(first_bearing), 1, "▾", theme.muted)
}

// How far a lamp appears to the right of her middle.
fn across(lamp: Lamp, meeting: Meeting) -> F64 {
  place = mounting(lamp)
  aspect = (F64(meeting.aspect()) / 10.0).to_radians()
  length = if meeting.other.class is :ship { 1.25 } else { 1.0 }
  place.forward * length * aspect.sin() - place.to_starboard * aspect.cos()
}

// She's magnified, as if through binoculars, and her lights spread out as she comes nearer.
fn draw_lights(edit frame: Frame, camera: Camera, sight: Sight, marks: Marks) {
  (meeting, lamps) = (sight.now, sight.lamps)
  nearness = (0.6 + 0.7 / sight.miles) * F64(camera.horizon) / 10.0
  width = min(nearness, F64(camera.columns) / 40.0).max_ignoring_nan(1.0)
  height = min(nearness, F64(camera.horizon - 3) / top_level).max_ignoring_nan(1.0)
  offsets = lamps.map(lamp => nearest(across(lamp, meeting) * width))

  // The lights are centered on her bearing, or a lone sidelight would seem to drift as she grew.
  middle = offsets.sum() / offsets.size
  for index, lamp in lamps {
    column = camera.column(meeting.bearing) + offsets[index] - middle
    row = camera.horizon - 1 - nearest(mounting(lamp).level * height)
    frame.put(column, row, marks.of(lamp.color), theme.lamp_style(lamp.color))
  }
}

// How far it is from the helm to our own rail, in meters, at an angle from the bow.
fn rail_distance(offset: Int) -> F64 {
  angle = (F64(offset) / 10.0).to_radians()
  var distance = 1.5
  while is_on_deck(distance * angle.cos(), distance * angle.sin()) { distance *= 1.02 }
  distance
}

fn is_on_deck(forward: F64, to_starboard: F64) -> Bool {
  half_beam = 1.8 * (1.0 - (max(forward, 0.0) / 6.0).powi(2))
  forward > -2.4 and to_starboard.abs() < half_beam
}

fn draw_deck(edit frame: Frame, camera: Camera, heading: Direction) {
  on_deck = Style { color: :rgb(150, 150, 160), background: deck }
  rail = Style { color: :rgb(130, 136, 150), background: sea }
  sea_dots = F64(camera.rows - camera.horizon) * 4.0
  var plot = Plot.new()
  for x in 0..camera.columns * 2 {
    distance = rail_distance(turn(heading, camera.bearing(F64(x) / 2.0)))
    edge = Point { x: F64(x), y: F64(camera.horizon * 4) + sea_dots * (1.4 / distance) }
    plot.dot(edge, rail)
    (column, top) = edge.cell()
    for row in top + 1..camera.rows { frame.put(column, row, " ", on_deck) }
  }

  plot.paint(edit frame)
  for index, label in deck_labels {
    start = camera.column(direction(heading + index * 450)) - label.size / 2
    if 0 <= start <= camera.columns - label.size {
      frame.put(start, camera.rows - 1, label, on_deck)
    }
  }
}
