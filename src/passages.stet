// What comes of an action: how the vessels pass, and how long there is to watch.
import ./actions { Action }
import ./compass { direction, reciprocal, turn }
import ./lights { Lamp }
import ./motion { ActionSecond, Approach, Encounter, Tracks, Vector }
import ./questions { max_collision_distance, max_range }

// In seconds.
const latest_approach = 1800
const time_after_approach = 120

pub type Passage {
  pub readonly action: Action,
  pub readonly her_action: Action,
  pub readonly tracks: Tracks,
  pub readonly approach: Approach,
  // When the run that shows it ends.
  pub readonly end_second: Int,
}
  claim @tracks.own == @action.taken_by(@tracks.before.own)
  claim @tracks.other == @her_action.taken_by(@tracks.before.other)
  claim identical(@approach, @tracks.closest_approach())
  claim @tracks.action_second <= @end_second <= 32 * 60

pub fn tracks_after(
  before: Encounter,
  action_second: ActionSecond,
  action: Action,
  her_action: Action,
) -> Tracks {
  Tracks {
    before,
    action_second,
    own: action.taken_by(before.own),
    other: her_action.taken_by(before.other),
  }
}

// Returns none if the vessels would be nearest after 30:00.
pub fn Passage.of(
  encounter: Encounter,
  action_second: ActionSecond,
  action: Action,
  her_action: Action,
) -> Passage? {
  claim if result is some(passage) {
    identical(passage.tracks.before, encounter)
      and passage.tracks.action_second == action_second
      and passage.action == action
      and passage.her_action == her_action
  }

  tracks = tracks_after(encounter, action_second, action, her_action)
  approach = tracks.closest_approach()
  nearest_second = try approach.second.ceil().to_int(action_second, latest_approach)

  // It ends early at a collision, or before she goes out of the range of her lights.
  var end_second = action_second
  while end_second < nearest_second + time_after_approach {
    has_collided = approach.miles <= max_collision_distance
      and (tracks.range(end_second) <= max_collision_distance or end_second == nearest_second)
    if has_collided or tracks.range(end_second + 1) > max_range { break }
    end_second += 1
  }

  Passage { action, her_action, tracks, approach, end_second }
}

pub fn Passage.is_collision(self) -> Bool { @approach.miles <= max_collision_distance }

// Whether we cross her course, ahead of her, before the run ends.
pub fn Passage.crosses_ahead(self) -> Bool {
  her_bow = Vector.toward(@tracks.other.heading, 1.0)
  her_beam = Vector.toward(direction(@tracks.other.heading + 900), 1.0)
  (first, last) = (@tracks.separation(@tracks.action_second), @tracks.separation(@end_second))
  (abeam_at_first, abeam_at_last) = (first.dot(her_beam), last.dot(her_beam))
  if abeam_at_first * abeam_at_last >= 0.0 { return false }

  part = abeam_at_first / (abeam_at_first - abeam_at_last)
  to_her_as_we_cross = first.plus(last.minus(first).times(part))
  to_her_as_we_cross.dot(her_bow) < 0.0
}

pub fn Passage.lamps(self, second: Int) -> List<Lamp> {
  spec her = if second < @tracks.action_second {
    @tracks.before.other
  } else {
    @her_action.taken_by(@tracks.before.other)
  }

  spec aspect = turn(her.heading, reciprocal(@tracks.separation(second).direction()))
  claim every lamp: Lamp { result.has(lamp) == lights.shows(her, lamp, aspect) }

  meeting = @tracks.meeting(second)
  lights.visible(meeting.other, meeting.aspect())
}
