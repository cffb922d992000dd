# Notes

## Open questions
- **Does the step bind every declaration and change, or only the weight that's lifted?** SPEC.md says "the weight must rise". It's taken to bind each of them, as the rule before it in that sentence does. So after a good 80 with a step of 1, declaring 80 and changing to 82 is rejected.
- **May a change go down?** SPEC.md only compares it with the previous attempt, so it may, as far as that attempt allows.
- **May an athlete take fewer than three attempts?** It's taken that they may, but the card has to say so, so that a forgotten attempt isn't taken for a withdrawal.
- **May two cards have the same name?** That would give one athlete six attempts in an event, and nothing says which card is right, so both are rejected.

## Rules that must always hold
1. A card with a third change on one attempt is rejected.
2. A card is rejected if a declaration or a change is below the previous attempt in that event, or is less than a step above it when that was a good lift.
3. A legal card is never rejected.
4. My total is exactly my best good snatch plus my best good clean and jerk. A missed lift never counts.
5. With no good lift in one of the events, I get no total.
6. A card with any error gets no total, and each error is reported at its line and column, with its reason.
7. Somebody else's bad card doesn't cost me my total.
