# Notes

## Open questions
SPEC.md is a brief, so these were decided here. Each is the owner's to change.
- **Who is an instructor?** Anyone with an account may create a game, and instructs that game. They
  know its true positions, so they can't operate a satellite in it.
- **Does a collision end a satellite?** No. It costs points and both fly on, so that a newcomer isn't
  out for the rest of the week.
- **Is an accepted proposal binding?** Yes. Its burns can't be canceled, where any other burn can be
  until it fires.
- **Can tracking see a burn that was never shared?** Yes, once it has fired and the next sweep has
  measured the satellite. Until then it's in no warning.

## Rules that must always hold
1. A warning uses only tracking data and plans that have been shared. It never uses a true position,
   or a plan that I've kept private.
2. The other operator and I see the same predicted distance for a pass.
3. My burn is refused if it needs more whole fuel units than I have uncommitted, so I never spend
   fuel that I don't have.
4. A warning is honest. Unless someone burns in secret or changes their plans, the true miss is within
   its stated uncertainty, and that shrinks as the pass nears.
5. Nobody else steers my satellite or spends my fuel. A proposal does so only once we've both agreed,
   and then both of its burns are scheduled, or neither is.
6. What has happened stays as it was. Nobody adds or cancels a burn in the past, so a true miss
   distance never changes once I've seen it.
7. Until the week is over, no rival sees my private plans or my fuel, and no player sees a pass's true
   distance before it happens. People outside a game see nothing of it.
