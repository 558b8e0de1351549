import ./vessels { Class }

fn letters(class: Class, knots: u8, aspect: Offset) -> Text {
  visible(Vessel { class, heading: 0, knots }, aspect).map(lamp => lamp.color.letter).join("")
}

// Her lights from ahead, from her starboard beam, from astern and from her port beam.
fn walk_around(class: Class, knots: u8) -> Text {
  aspects: List<Offset> = [0, 900, 1800, -900]
  aspects.map(aspect => letters(class, knots, aspect)).join(" ")
}

test "each class shows the lights that the rules give her" {
  expect walk_around(:motor_boat, 5) == "WGR WG W WR"
  expect walk_around(:ship, 5) == "WWGR WWG W WWR"
  expect walk_around(:yacht, 5) == "GR G W R"
  expect walk_around(:schooner, 5) == "RGGR RGG RGW RGR"
  expect walk_around(:trawler, 3) == "GWGR GWG GWW GWR"
  expect walk_around(:longliner, 3) == "RWGR RWG RWW RWR"
  expect walk_around(:disabled, 3) == "RRGR RRG RRW RRR"
}

test "only a vessel that's fishing or not under command puts out her sidelights when stopped" {
  expect walk_around(:trawler, 0) == "GW GW GW GW"
  expect walk_around(:longliner, 0) == "RW RW RW RW"
  expect walk_around(:disabled, 0) == "RR RR RR RR"
  expect walk_around(:motor_boat, 0) == "WGR WG W WR"
  expect walk_around(:yacht, 0) == "GR G W R"
}

test "the stern light takes over at 22.5° abaft the beam" {
  expect letters(:ship, 12, 1125) == "WWG" and letters(:ship, 12, 1126) == "W"
  expect letters(:ship, 12, -1125) == "WWR" and letters(:ship, 12, -1126) == "W"
}

test "both sidelights show only within 2° of her bow" {
  expect letters(:yacht, 5, 20) == "GR" and letters(:yacht, 5, 21) == "G"
  expect letters(:yacht, 5, -20) == "GR" and letters(:yacht, 5, -21) == "R"
}
