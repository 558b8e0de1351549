import ./samples { sample }
import ./situations { Situation }

data Spot { column: Int, row: Int, color: Color }

fn drawn(round: Round, size: (Int, Int)) -> Frame {
  var frame = Frame.new(size)
  draw(edit frame, round, :dots)
  frame
}

// The lights on the screen, from the top down and then from left to right.
fn spots(frame: Frame) -> List<Spot> {
  var found = List<Spot>()
  for row, runs in frame.runs() {
    var column = 0
    for run in runs {
      for char in run.text.chars {
        if char == '●' { found.push(Spot { column, row, color: run.style.color }) }
        column += 1
      }
    }
  }

  found
}

test "every visible light is drawn in its color and its order, and nothing else is" {
  var round = Round.new(sample(each(Situation.all), each(0..3)))
  size = each((80, 12), (80, 13), (200, 13), (80, 60))
  for _ in 0..=4 {
    expected = round.question.lamps(round.second).map(lamp => theme.lamp_color(lamp.color))
    expect spots(drawn(round, size)).map(spot => spot.color) == expected
    round.advance(60)
  }
}

test "a vessel crossing from starboard is right of our bow, with her masthead light leading" {
  round = Round.new(sample(:crossing_to_starboard, each(0..6)))
  [.., masthead, red] = spots(drawn(round, (80, 17))) else panic("she has two lights or more")
  expect red.column > 40 and masthead.column < red.column and masthead.row < red.row
}

test "the view looks aft at a vessel that's overtaking us" {
  text = drawn(Round.new(sample(:overtaken, each(0..6))), (80, 17)).text()
  expect text.contains("QUARTER") and not text.contains("BOW")
}

test "a lone light on a steady bearing stays under the pointer as she closes" {
  var round = Round.new(sample(:power_meets_sail, each(0..8)))
  round.advance(each(0, 240))
  frame = drawn(round, (80, 17))
  [light] = spots(frame) else return
  pointer = frame.text().lines()[1].char_list().find('▾') else panic("there's a pointer")
  expect (light.column - pointer).abs() <= 1
}
