const yacht = Vessel { class: :yacht, heading: 0, knots: 8 }

test "a turn keeps the speed, and a stop keeps the heading" {
  expect Action.port.taken_by(yacht) == Vessel { ..yacht, heading: 3000 }
  expect Action.starboard.taken_by(yacht) == Vessel { ..yacht, heading: 600 }
  expect Action.stop.taken_by(yacht) == Vessel { ..yacht, knots: 0 }
}

test "under sail, a turn that would end less than 45° from the wind is replaced by a stop" {
  expect offered(yacht, each(900, 1040)) == [:port, :hold_on, :stop]
  expect offered(yacht, each(2560, 2700)) == [:stop, :hold_on, :starboard]
  expect offered(yacht, each(1050, 2550)) == [:port, :hold_on, :starboard]
}

test "a turn may gybe or end on a run, and an engine can head into the wind" {
  expect offered(yacht, each(1200, 1500)) == [:port, :hold_on, :starboard]
  expect offered(Vessel { ..yacht, class: each(:motor_boat, :trawler) }, 600)
    == [:port, :hold_on, :starboard]
}

fn right_actions(verdict: Verdict, seen: Sidelights) -> List<Action> {
  Action.all.filter(action => is_right(verdict, seen, action))
}

test "we hold on if she gives way, and turn to starboard if both turn" {
  seen = each(Sidelights.all)
  expect right_actions(:she_gives_way, seen) == [:hold_on]
  expect right_actions(:both_turn, seen) == [:starboard]
}

test "when we give way, the right actions follow from her sidelights" {
  (heading, knots, expected): (Direction, u8, List<Action>) = each(
    (2700, 3, [:starboard, :stop]),
    (900, 3, [:port, :stop]),
    (1800, 3, [:port, :starboard]),
    (0, 3, [:port, :starboard, :stop]),
    (2700, 0, [:port, :starboard, :stop]),
  )

  other = Vessel { class: :disabled, heading, knots }
  seen = Sidelights.of(Meeting { own: yacht, other, wind: 900, bearing: 0 })
  expect right_actions(:we_give_way, seen) == expected
}
