test "lights are named by their colors alone" {
  expect identify([:white]) == :unknown
  expect identify([:white, :red]) == :known(:power)
  expect identify([:red, :white]) == :known(:fishing)
  expect identify([:green, :red]) == :known(:sailing)
  expect identify([:red, :red, :green]) == :known(:not_under_command)
}

test "a red light to starboard matters only if its bearing is steady" {
  steady = Clues {
    own_kind: :power,
    own_heading: 350,
    wind: 0,
    first_bearing: 40,
    later_bearing: 41,
    colors: [:white, :red],
  }

  expect decide(steady) == :we_give_way
  expect decide(Clues { ..steady, later_bearing: 35 }) == :no_risk
}
