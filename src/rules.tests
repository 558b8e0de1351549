import ./vessels { Class }

// We head north and the wind is from the west. Angles are in whole degrees.
fn judge(own: Class, other: Class, bearing: Int, heading: Int, knots: u8 = 5) -> Ruling? {
  meeting = Meeting {
    own: Vessel { class: own, heading: 0, knots: 5 },
    other: Vessel { class: other, heading: compass.direction(heading * 10), knots },
    wind: 2700,
    bearing: compass.direction(bearing * 10),
  }

  meeting.ruling()
}

// Two yachts, with the wind from the north.
fn judge_yachts(own_heading: Int, bearing: Int, her_heading: Int) -> Ruling? {
  meeting = Meeting {
    own: Vessel { class: :yacht, heading: compass.direction(own_heading * 10), knots: 5 },
    other: Vessel { class: :yacht, heading: compass.direction(her_heading * 10), knots: 5 },
    wind: 0,
    bearing: compass.direction(bearing * 10),
  }

  meeting.ruling()
}

test "Rule 14: both turn only if both are power-driven" {
  expect judge(:motor_boat, :ship, 0, 180) == :both_turn
  expect judge(:motor_boat, :yacht, 0, 180) == :we_give_way(:less_hampered)
  expect judge(:trawler, :ship, 0, 180) == :she_gives_way(:less_hampered)
}

test "Rule 15: the power-driven vessel with the other to starboard gives way" {
  expect judge(:motor_boat, :ship, 45, 270) == :we_give_way(:crossing)
  expect judge(:motor_boat, :ship, 315, 90) == :she_gives_way(:crossing)
}

test "Rule 18: power gives way to sail, sail to fishing, and all to not under command" {
  order: List<Class> = [:motor_boat, :yacht, :trawler, :disabled]
  low = each(0..3)
  high = each(low + 1..4)
  (bearing, heading) = each((45, 270), (315, 90))
  expect judge(order[low], order[high], bearing, heading) == :we_give_way(:less_hampered)
  expect judge(order[high], order[low], bearing, heading) == :she_gives_way(:less_hampered)
}

test "Rule 13: a vessel that's sailing or fishing keeps clear when she overtakes" {
  class: Class = each(:yacht, :trawler)
  expect judge(class, :motor_boat, 10, 350) == :we_give_way(:overtaking)
  expect judge(:motor_boat, class, 200, 10) == :she_gives_way(:overtaking)
}

test "Rule 13: overtaking begins at 22.5° abaft the beam" {
  expect judge(:motor_boat, :ship, 112, 330) == :we_give_way(:crossing)
  expect judge(:motor_boat, :ship, 113, 330) == :she_gives_way(:overtaking)
}

test "Rule 12: port tack gives way to starboard tack" {
  expect judge_yachts(45, 90, 315) == :we_give_way(:port_tack)
  expect judge_yachts(315, 270, 45) == :she_gives_way(:port_tack)
}

test "Rule 12: on the same tack, the windward vessel gives way" {
  expect judge_yachts(250, 185, 300) == :we_give_way(:windward)
  expect judge_yachts(300, 5, 250) == :she_gives_way(:windward)
  expect judge_yachts(110, 175, 60) == :we_give_way(:windward)
  expect judge_yachts(60, 355, 110) == :she_gives_way(:windward)
}

test "a stopped vessel's heading makes no difference" {
  expect judge(:yacht, :disabled, 0, each(0, 90, 180), knots: 0) == :we_give_way(:less_hampered)
}

test "there's no ruling where the regulations are silent or disputed" {
  expect judge(:trawler, :longliner, 45, 270) is none
  expect judge(:motor_boat, :disabled, 180, 0) is none
  expect judge(:motor_boat, :ship, 0, 90, knots: 0) is none
}
