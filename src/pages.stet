// The pages to read between vessels: the welcome, the help and the logbook.
import extra/term_ui as ui
import extra/tui { Run }
import ./controls { line }
import ./lights { Color }
import ./progress { Line, Progress }
import ./questions { sightings }
import ./situations { Situation }
import ./theme { Marks }
import ./words

const briefing =
  "A vessel is closing, and all you can see is her lights. Say what she is, and take bearings"
    + " to see if there's a risk of collision. Then say who gives way, and choose what to do. A "
    + "replay from overhead explains the answer, and what you miss comes back more often."

const disclaimer =
  "This is a study aid for part of the international collision rules. It's no substitute for "
    + "the rules themselves or for training, and it's not for navigation."

const signals: List<(List<Color>, Text)> = [
  ([:red], "Her port sidelight, from her bow to 22.5° abaft her beam."),
  ([:green], "Her starboard sidelight. A sidelight with nothing above it is sail."),
  ([:white], "Low and alone, a stern light. Power or sail? Answer Unknown."),
  ([:white, :red], "One or two whites above a sidelight: power-driven."),
  ([:red, :green], "Red over green, aloft: sailing."),
  ([:red, :white], "Red over white, aloft: fishing."),
  ([:green, :white], "Green over white, aloft: fishing with a trawl."),
  ([:red, :red], "Red over red, aloft: not under command."),
]

const steps = [
  "Rule 7   A steady bearing means risk. Here, steady is a change of 1° at most.",
  "Rule 13  Whoever comes up from over 22.5° abaft the beam keeps clear.",
  "Rule 18  Then power gives way to sail, both to fishing, and all to a vessel",
  "         not under command.",
  "Rule 14  Power meets power head-on: both turn to starboard.",
  "Rule 15  Power crosses power: give way to the vessel on your starboard side.",
  "Rule 12  Sail meets sail: port tack gives way, or on one tack, the vessel",
  "         to windward. Work out her tack from her sidelight and the wind.",
  "         She can't be sailing within 45° of it.",
]

const advice = [
  "She gives way   Hold on (Rule 17).",
  "Both turn       Turn to starboard (Rule 14).",
  "We give way     One sidelight: don't cross ahead. Stop, or turn toward her",
  "                stern, which is to starboard for red and to port for green.",
  "                Both sidelights: turn either way, and don't stop.",
  "                No sidelight: turn either way, or stop.",
  "← turns 60° to port, ↑ holds on, and → turns 60° to starboard.",
  "Under sail, Stop replaces a turn that would end less than 45° from the wind.",
  "An action takes effect at the time on the clock.",
  "Acting early leaves more room. If too little is left, no action is asked.",
]

fn title(text: Str) { ui.label(text, style: theme.accent) }

fn light(color: Color, marks: Marks) -> Run {
  Run { text: "{marks.of(color)} ", style: theme.lamp_style(color) }
}

pub fn welcome(marks: Marks) {
  ui.scroll("welcome", () => ui.column(gap: 1, padding: (4, 1), () => {
    title("You have the watch. It's a clear night, on open water.")
    ui.text(briefing)
    ui.column(() => {
      line(Color.all.flat_map(color => [light(color, marks), Run { text: "{color.name}    " }]))
      if marks is :dots {
        ui.text("If these are hard to tell apart, press C for letters.")
      }
    })

    ui.text(disclaimer, style: theme.muted)
    title("Press Enter to begin, or ? to go over the lights and the rules.")
  }))
}

pub fn help(marks: Marks) {
  ui.scroll("help", () => ui.column(padding: (1, 0), () => {
    ui.label("")
    title("Lights, from the top down")
    for (colors, meaning) in signals {
      padding = " ".repeat(6 - 2 * colors.size)
      line(colors.map(color => light(color, marks)) + [Run { text: padding + meaning }])
    }

    ui.text("      The last three show no sidelights or stern light unless making way.")
    ui.label("")
    title("Who gives way, in order")
    for step in steps { ui.text(step) }
    ui.label("")
    title("What to do")
    for row in advice { ui.text(row) }
  }))
}

pub fn logbook(progress: Progress) {
  ui.scroll("logbook", () => ui.row(gap: 2, padding: (1, 1), () => {
    ui.column(width: :fixed(40), () => {
      title("Situations".pad_end(30) + "Right")
      for situation in Situation.all {
        entry(situation.title.pad_end(30), progress.situation_line(situation))
      }
    })

    ui.column(width: :fill, () => {
      title("Lights".pad_end(25) + "Right")
      for sighting in sightings {
        entry(words.sighting(sighting).pad_end(25), progress.sighting_line(sighting))
      }

      ui.label("")
      entry("Actions".pad_end(25), progress.actions_line())
      ui.label("")
      ui.text(
        "* Missed lately. It comes up more often until you've put it right.",
        style: theme.muted,
      )
    })
  }))
}

fn entry(name: Str, shown: Line) {
  if shown.tally.asked() == 0 { return ui.label("{name}-", style: theme.muted) }
  score = "{name}{shown.tally.right}/{shown.tally.asked()}"
  if shown.is_starred { ui.label("{score} *", style: theme.strong) } else { ui.label(score) }
}
