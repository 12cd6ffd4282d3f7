# Notes

## Open questions
- SPEC.md doesn't say whether a punch is a save if the ball then comes back and breaks other glass.
  Here it isn't, so a punch is credited only once the ball is out of play.
- "The untouched ball" is taken to be the ball as it was kicked. So punching a harmless shot toward
  the glass and then catching it earns nothing.

## Rules that must always hold
1. A ball never bends to beat me. Its flight follows from its kick, its spin and its bounces, and
   only my own hands can change it.
2. I get credit for a save only if the ball, left alone, would have broken glass. I get it once.
3. Each pane breaks only once, only when a ball hits it, and stays broken.
4. A ball that I catch breaks nothing, but while I hold it I can't stop another.
5. A ball that I punch stays live, and can still break glass.
6. The final view shows exactly the panes that survived.
