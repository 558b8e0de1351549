import ./samples { sample }
import ./situations { Situation }

table expected_words(situation: Situation) -> Str {
  :head_on                                => "starboard, and pass port to port (Rule 14)"
  :crossing_to_starboard                  => "crossing ahead (Rule 15). We act"
  :crossing_to_port                       => "she keeps clear (Rule 15). We hold"
  :overtaking                             => "(Rule 13). We act"
  :overtaking_under_sail                  => "even under sail (Rule 13). We act"
  :overtaken                              => "(Rule 13). We hold"
  :overtaken_by_sail                      => "even under sail (Rule 13). We hold"
  :power_meets_sail                       => "power-driven keeps clear of one that's sailing (Rule 18). We act"
  :sail_meets_power                       => "power-driven keeps clear of one that's sailing (Rule 18). We hold"
  :meeting_fishing                        => "fishing (Rule 18). We act"
  :while_fishing                          => "fishing (Rule 18). We hold"
  :meeting_disabled                       => "not under command (Rule 18). We act"
  :opposite_tacks                         => "Port tack keeps clear"
  :same_tack                              => "to windward (Rule 12)"
  :clear_of_power or :clear_of_sail       => "Neither"
  :clear_of_fishing or :clear_of_disabled => "Neither"
}

test "each situation is explained by its own rule" {
  situation = each(Situation.all)
  question = sample(situation, each(0..3))
  expect duty(question).contains(expected_words(situation))
  expect risk(question, 120).contains("steady") == (question.ruling is not :no_risk)
}

test "her tack is worked out from her sidelight" {
  meeting = Meeting {
    own: vessels.Vessel { class: :yacht, heading: 450, knots: 5 },
    other: vessels.Vessel { class: :yacht, heading: 3150, knots: 5 },
    wind: 0,
    bearing: 900,
  }

  expect her_tack(meeting).contains("270° and 023°, which in this wind can only be starboard")
  expect her_tack(meeting.from_her_helm())
    .contains("338° and 090°, which in this wind can only be port")
}

test "a lone stern light, and a vessel that's stopped, are explained" {
  overtaken = List.filled_by(12, seed => her_lights(sample(:overtaking, seed)))
  expect overtaken.any(text => text.starts_with("A lone stern light could be power or sail."))
  disabled = List.filled_by(12, seed => her_lights(sample(:meeting_disabled, seed)))
  expect disabled.all(text => text.starts_with("Red over red"))
  expect disabled.any(text => text.ends_with("she wasn't making way."))
}
