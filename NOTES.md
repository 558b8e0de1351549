# Notes

## Open questions about the spec
None.

## What must always hold
1. I see exactly the lights that she would show from where I am, no more and no fewer, whenever
   either vessel turns.
2. The verdict follows from what both vessels really are and how they really move.
3. An overtaking vessel keeps clear, even under sail.
4. With a risk of collision, the two vessels are never both told to stand on.
5. I can answer every graded question from the screen, even if I can't tell red from green.
6. What I get wrong comes back more often, and nothing stops coming back.
7. The logbook marks me only on lights that I was shown, and had time to read.
8. An action that's marked right never brings us within a quarter of a mile of her.
9. The run, the review and the replay all tell of the same action, at the same time.
10. A wrong action keeps its situation starred until I've chosen a right one there.
11. The key that skips the run never leaves the review.

## Other rules
These are the ones that neither SPEC.md nor README.md gives.

### The encounters
- Only Rules 7, 12(a)(i) and (ii), 13, 14, 15 and 18(a) to (c) are graded. Two fishing vessels meet
  only when one overtakes, a vessel not under command never overtakes, and our own vessel is always
  under command. She's always closing when first seen.
- A motor boat makes 4 to 12 knots, a ship 9 to 15, a sailing vessel 3 to 9 and a trawler 2 to 5.
  Any other fishing vessel, or one not under command, makes 0 to 3. That goes for our own too.
- A collision course within 10° of the overtaking limit is thrown out. So is one between two
  power-driven vessels that's neither within 2° of head-on nor at least 15° off both bows.
- Nobody sails within 45° of the wind, or starts within 15° of a dead run. On the same tack, her
  bearing is at least 10° from square to the wind, so that it's clear who's to windward.
- In "Overtaking under sail" and "Being overtaken by sail", the overtaken vessel is power-driven in
  at least a third of the rounds, with fresh progress and with everything mastered. Missed lights
  may shift that share. Every pairing in which the sailing vessel can be the faster comes up.
- In each of the two situations under Rule 12, either answer is right in 40% to 60% of the rounds.
- The action is asked in at least a quarter of the rounds of each situation with a risk, whenever
  the verdict comes and whatever I've missed. To that end, a crossing from starboard with no action
  to ask at 4:00 is passed over half the time.

### The helm
- Her lights are magnified. The view turns by itself to keep her in sight, even astern.
- The lookout takes the first bearing, at 0:00. The log shows that one and the latest two.
- Until she's identified, the helm says whether she's closing or opening.
- The identification can be changed until the verdict is given. "Unknown" is judged by the lights
  that showed when it was given.

### The action
- After my verdict, right or wrong, the helm gives the true one and asks "What do you do?".
- If she gives way, only holding on is right. If both turn, only starboard is. If we give way and
  see one sidelight, it's right to stop or to turn toward her stern (starboard for red, port for
  green), and the question adds "Don't cross ahead of her." With both sidelights, either turn is
  right. With none, either turn or a stop is.
- She acts when I do, and both actions are instant. A stop keeps the heading. A turn may gybe or end
  on a run, and with the wind dead astern the helm says "running" in place of our tack.
- If we give way, she holds on. Head-on, she turns 60° to starboard. If she gives way, she takes the
  first of starboard, port and stop that she'd be offered, is right by our lights then, and keeps
  her a quarter of a mile from us if we hold on.
- No action is asked if there's no risk, if her lights change by 4:00, if she gives way and has no
  such action, if no right action is offered or one would pass within a quarter of a mile, if we
  give way and a wrong action's run neither crosses ahead of her nor comes that near, or if any
  choice would have the vessels nearest after 30:00. It has to be fair both at 2:00 and at my
  verdict. If only my waiting ruled it out, the review says that too little sea room was left.
- The run starts from my action, and gives her bearing and range as they change. It ends two minutes
  after the vessels are nearest, or sooner if she's 2 miles off. A collision ends it as they come
  within 0.03 miles. Vessels that get no nearer after my action are nearest as I take it.

### The review
- After an action, the three marks come first. The third names the right actions on offer, says why,
  and says when I acted and how near we passed or that we collided.
- After any action that isn't a collision, right or wrong, it says "That's close" if the distance as
  it's shown is under half a mile, or a mile from a ship.
- A wrong turn that crossed ahead as we gave way is put under Rule 15 between two power-driven
  vessels, and under Rule 8 otherwise. A vessel that's fishing doesn't count as power-driven.
- If no action was asked, the replay shows both vessels holding on. A cross marks where they would
  collide, or the next free place on our course if a vessel is drawn there.
- An action's replay shows both tracks as sailed, the bearings at 0:00 and at my action, and a cross
  only for a collision. Of two right actions, A shows the one on →.

### The logbook
- A round is right only if all its answers are, and otherwise it's a miss for its situation. If I
  quit at the question, even by Ctrl-C or by closing the terminal, the round counts on the two
  answers given. If the program is killed outright there, it isn't counted.
- A vessel belongs to the line under Lights for what she shows at 0:00, both in the draw and in the
  score. Only the identification counts there, though a right "Unknown" doesn't if she first showed
  her type.
- Each situation and each line under Lights has a weight that it's drawn by: 2 if it's new, 1 if
  it's mastered, and 5 after a miss, up to 9. It's starred while that's 3 or more. Misses are lived
  down beneath a wrong action's floor of 3, so a new miss weighs 5 if the floor was all that was
  left. "Actions" counts those answered, and has no weight or star.

### The progress file
- Older progress opens with an empty "Lone stern light" or "Actions" line if it was saved without
  one, and with no wrong action outstanding if it recorded none.
- If progress can't be read or saved, the watch goes on with a warning, and the program exits
  with 1. An answer that couldn't be saved isn't tried again.
- A damaged file is left as it is. If it's still damaged on exit, the message gives its full path,
  and says that moving or deleting it starts afresh.
