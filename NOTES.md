# Notes

## Open questions about the spec
None.

## What must always hold
1. I see exactly the lights that she would show from where I am, no more and no fewer, whenever
   either vessel turns.
2. The verdict follows from what both vessels really are and how they really move.
3. An overtaking vessel keeps clear, even under sail.
4. With a risk of collision, the two vessels are never both told to stand on.
5. I can answer every graded question from the screen, even if I can't tell red from green.
6. What I get wrong comes back more often, and nothing stops coming back.
7. The logbook marks me only on lights that I was shown, and had time to read.
8. An action that's marked right never brings us within a quarter of a mile of her.
9. The run, the review and the replay all tell of the same action, at the same time.
10. A wrong action keeps its situation starred until I've chosen a right one there.
11. The key that skips the run never leaves the review.

## Other rules
- A lone stern light can't be identified, since power and sail look the same from astern. The right
  answer is "Unknown", and a lucky guess is marked wrong.
- Only Rules 7, 12(a)(i) and (ii), 13, 14, 15 and 18(a) to (c) are graded. Two fishing vessels meet
  only when one overtakes, a vessel not under command never overtakes, and the trainee's vessel is
  always under command.
- A motor boat makes 4 to 12 knots, a ship 9 to 15, a sailing vessel 3 to 9 and a trawler 2 to 5.
  Any other fishing vessel, or one not under command, makes 0 to 3. That goes for our own too.
- The lookout takes the first bearing, at 0:00. The log shows that one and the latest two.
- There's a risk if the vessels would pass within 0.03 miles, and her bearing then moves 1° at most.
- There's no risk if they pass half a mile apart, or a mile for a ship, and her bearing has moved 5°
  by 2:00. Anything between that and a collision is thrown out.
- She's closing when first seen, and stays between a quarter of a mile and 2 miles off until 4:00.
  Until she's identified, the helm says whether she's closing or opening.
- A collision course within 10° of the overtaking limit is thrown out. So is one between two
  power-driven vessels that's neither within 2° of head-on nor at least 15° off both bows.
- Two sailing vessels meet under Rule 12 only if her sidelight and the wind give away her tack.
  Nobody sails within 45° of the wind, or starts within 15° of a dead run. On the same tack, her
  bearing is at least 10° from square to the wind, so that it's clear who's to windward.
- An encounter is thrown out if she shows her type at 0:00, and only a lone stern light by 1:00.
  If she turns her stern to us after that, her type and "Unknown" are both right. "Unknown" is
  judged by the lights that showed when it was given.
- The identification can be changed until the verdict is given. A round is right only if all its
  answers are.
- Her lights are magnified. The view turns by itself to keep her in sight, even astern.
- If no action was asked, the replay shows both vessels holding on. A cross marks where they would
  collide, or the next free place on our course if a vessel is drawn there.
- Situations and the logbook's lines under Lights are drawn by weight: 2 if it's new, 1 if it's
  mastered, and 5 after a miss, up to 9. Two right answers live down one miss. A vessel that's first
  seen as a lone stern light goes by that line's weight, and not by her class's.
- In "Overtaking under sail" and "Being overtaken by sail", the overtaken vessel is power-driven in
  at least a third of the rounds, with fresh progress and with everything mastered. Missed lights
  may shift that share. Every pairing in which the sailing vessel can be the faster comes up.
- In each of the two situations under Rule 12, either answer is right in 40% to 60% of the rounds.
- If a lone stern light is all that she shows at 0:00, the identification counts on the logbook's
  "Lone stern light" line, right or wrong, and for no class. Otherwise it counts for her class,
  except that a right "Unknown" then counts on no line under Lights.
- Progress that was saved without the "Lone stern light" or "Actions" line opens with it empty.
  Progress from before wrong actions were remembered opens with none outstanding.
- The clock stops on the help and the logbook, and while the terminal is too small.
- If progress can't be read or saved, the watch goes on with a warning, a damaged file is left as
  it is, and the program exits with 1. An answer that couldn't be saved isn't tried again.
- If the file is still damaged on exit, the message gives its full path, and says that moving or
  deleting it starts afresh.

### The avoiding action
- After my verdict, right or wrong, the helm gives the true one and asks "What do you do?", with the
  clock held. I can turn 60° to port, hold on or turn 60° to starboard. Under sail, a turn that
  would end less than 45° from the wind is replaced by "Stop". A turn may gybe or end on a run.
- If she gives way, only holding on is right. If both turn, only starboard is. If we give way and
  see one sidelight, it's right to stop or to turn toward her stern (starboard for red, port for
  green), and the question adds "Don't cross ahead of her." With both sidelights, either turn is
  right. With none, either turn or a stop is.
- My action, and hers, take effect instantly at the second that my verdict held the clock at, from
  2:00 to 4:00. A turn keeps the speed, and a stop keeps the heading.
- If we give way, she holds on. Head-on, she turns 60° to starboard. If she gives way, she takes the
  first of starboard, port and stop that she'd be offered, is right by our lights then, and keeps
  her a quarter of a mile from us if we hold on.
- The run is watched from the helm, from my action. It ends two minutes after the vessels are
  nearest, or sooner if she's 2 miles off. A collision ends it as they come within 0.03 miles. It
  takes ten seconds at most, and Space skips it. Vessels that get no nearer after my action are
  nearest as I take it.
- The run gives her bearing and range as they change. Its clock stops on the help and the logbook
  too. If a turn leaves the wind dead astern, the helm says "running" in place of our tack.
- No action is asked if there's no risk, if her lights change by 4:00, if she gives way and has no
  such action, if no right action is offered or one would pass within a quarter of a mile, if we
  give way and a wrong action's run neither crosses ahead of her nor comes that near, or if any
  choice would have the vessels nearest after 30:00. That's judged for an action at 2:00 and for one
  at the time of my verdict, and it has to be fair at both. If only my waiting ruled it out, the
  review says that too little sea room was left.
- The action is asked in at least a quarter of the rounds of each situation with a risk, whenever
  the verdict comes and whatever I've missed. To that end, a crossing from starboard with no action
  to ask at 4:00 is passed over half the time. Every fair encounter still comes up.
- After an action, the review has its three marks first, so that they show at 80 by 20. The third
  names the right actions on offer, says why, and says when I acted and how near we passed or that
  we collided. A wrong turn that crossed ahead as we gave way is put under Rule 15 between two
  power-driven vessels, and under Rule 8 otherwise. A vessel that's fishing doesn't count as
  power-driven.
- After any action that isn't a collision, right or wrong, the review says "That's close" if the
  distance as it's shown is under half a mile, or a mile from a ship. That changes no mark.
- An action's replay shows both tracks as sailed, the bearings at 0:00 and at my action, and a cross
  only for a collision. After a wrong action, A switches between mine and a right one taken at the
  same time, which is the one on → if there are two.
- A wrong action is a miss for its situation, and for no line under Lights. "Actions" counts those
  answered, and has no weight or star.
- After a wrong action, its situation keeps its star and weighs at least 3, from watch to watch,
  until I choose a right action there, even in a round that I otherwise miss. Beneath that floor,
  misses are lived down as usual, so a new miss weighs 5 if the floor was all that was left.
- A round counts once its last answer is given. If I quit at the question, even by Ctrl-C or by
  closing the terminal, it counts on the two answers given. If the program is killed outright there,
  that round isn't counted.
