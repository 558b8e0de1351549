# Notes

## Open questions about the spec
None.

## What must always hold
1. I see exactly the lights that she would show from where I am, no more and no fewer.
2. The verdict follows from what both vessels really are and how they really move.
3. An overtaking vessel keeps clear, even under sail.
4. With a risk of collision, the two vessels are never both told to stand on.
5. I can answer every graded question from the screen, even if I can't tell red from green.
6. What I get wrong comes back more often, and nothing stops coming back.
7. The logbook marks me only on lights that I was shown.

## Other rules
- A lone stern light can't be identified, since power and sail look the same from astern. The right
  answer is "Unknown", and a lucky guess is marked wrong.
- Only Rules 7, 12(a)(i) and (ii), 13, 14, 15 and 18(a) to (c) are graded. Two fishing vessels meet
  only when one overtakes, a vessel not under command never overtakes, and the trainee's vessel is
  always under command.
- A motor boat makes 4 to 12 knots, a ship 9 to 15, a sailing vessel 3 to 9 and a trawler 2 to 5.
  Any other fishing vessel, or one not under command, makes 0 to 3. That goes for our own too.
- The lookout takes the first bearing, at 0:00. The log shows that one and the latest two.
- There's a risk if the vessels would pass within 0.03 miles, and her bearing then moves 1° at most.
- There's no risk if they pass half a mile apart, or a mile for a ship, and her bearing has moved 5°
  by 2:00. Anything between that and a collision is thrown out.
- She's closing when first seen, and stays between a quarter of a mile and 2 miles off until 4:00.
  Until she's identified, the helm says whether she's closing or opening.
- A collision course within 10° of the overtaking limit is thrown out. So is one between two
  power-driven vessels that's neither within 2° of head-on nor at least 15° off both bows.
- Two sailing vessels meet under Rule 12 only if her sidelight and the wind give away her tack.
  Nobody sails within 45° of the wind, or within 15° of a dead run. On the same tack, her bearing is
  at least 10° from square to the wind, so that it's clear who's to windward.
- If she showed what she is and then turned her stern to us, her type and "Unknown" are both right.
  "Unknown" is judged by the lights that showed when it was given.
- The identification can be changed until the verdict is given. A round is right only if both are.
- Her lights are magnified. The view turns by itself to keep her in sight, even astern.
- The replay shows both vessels holding on. What each should do is only told in words. A cross
  marks where they would collide, or the next free place on our course if a vessel is drawn there.
- Situations and the logbook's lines under Lights are drawn by weight: 2 if it's new, 1 if it's
  mastered, and 5 after a miss, up to 9. Two right answers live down one miss. A vessel that's first
  seen as a lone stern light goes by that line's weight, and not by her class's.
- In "Overtaking under sail" and "Being overtaken by sail", the overtaken vessel is power-driven in
  at least a third of the rounds, with fresh progress and with everything mastered. Missed lights
  may shift that share. Every pairing in which the sailing vessel can be the faster comes up.
- In each of the two situations under Rule 12, either answer is right in 40% to 60% of the rounds.
- If a lone stern light is all that she shows at 0:00, the identification counts on the logbook's
  "Lone stern light" line, right or wrong, and for no class. Otherwise it counts for her class,
  except that a right "Unknown" then counts on no line under Lights.
- Progress that was saved without the "Lone stern light" line opens with that line empty.
- The clock stops on the help and the logbook, and while the terminal is too small.
- If progress can't be read or saved, the watch goes on with a warning, a damaged file is left as
  it is, and the program exits with 1. An answer that couldn't be saved isn't tried again.
- If the file is still damaged on exit, the message gives its full path, and says that moving or
  deleting it starts afresh.
