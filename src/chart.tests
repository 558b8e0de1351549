import ./samples { sample }
import ./situations { Situation }

fn drawn(round: Round, part: F64, size: (Int, Int) = (36, 16)) -> Text {
  var frame = Frame.new(size)
  draw(edit frame, round, part, :letters)
  frame.text()
}

fn row_of(chart: Str, name: Str) -> Int {
  chart.lines().find_where(line => line.contains(name)) else panic("{name} isn't in {chart}")
}

test "both vessels stay on the chart, and north is up" {
  round = Round.new(sample(each(Situation.all), each(0..3)))
  size = each((36, 16), (100, 50))
  start = drawn(round, 0.0, size)
  is_she_north = round.question.encounter.start.north > 0.0
  expect (row_of(start, "HER") < row_of(start, "US")) == is_she_north

  end = drawn(round, 1.0, size)
  expect end.contains("HER") and end.contains("US")
}

test "a cross marks where they would collide, and only then" {
  expect drawn(Round.new(sample(:head_on)), 1.0).contains("✕")
  expect not drawn(Round.new(sample(:clear_of_power)), 1.0).contains("✕")
}

test "the caption gives the lights that we saw" {
  round = Round.new(sample(each(Situation.all)))
  letters = round.question.lamps(0).map(lamp => lamp.color.letter).join(" ")
  expect drawn(round, 0.0).trim().ends_with("We see {letters}")
}
