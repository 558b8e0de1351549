# Notes

## Open questions about the spec
- **Can a lone stern light be identified?** No: a power-driven vessel and a sailing vessel look the
  same from astern. The right answer is then "Unknown", and a lucky guess is marked wrong.
- **Which rules are sure enough to grade?** Rules 7, 12(a)(i) and (ii), 13, 14, 15 and 18(a) to (c).
  Two fishing vessels meet only when one overtakes, a vessel not under command never overtakes, and
  the trainee's vessel is always under command. The rules are silent or disputed on the rest.
- **How exact is "exactly"?** The arcs are Rule 21's, except that each sidelight shows 2° across the
  bow. Annex I allows 1° to 3°, and without it nobody would ever see both.

## What must always hold
1. I see exactly the lights that she would show from where I am, no more and no fewer.
2. The verdict follows from what both vessels really are and how they really move.
3. An overtaking vessel keeps clear, even under sail.
4. With a risk of collision, the two vessels are never both told to stand on.
5. I can answer every graded question from the screen, even if I can't tell red from green.
6. What I get wrong comes back more often, and nothing stops coming back.
