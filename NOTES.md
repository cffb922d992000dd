# Notes

## Open questions
- **Does the step bind every declaration and change, or only the weight that's lifted?** SPEC.md says "the weight must rise". It's taken to bind each of them, as the rule before it in that sentence does. So after a good 80 with a step of 1, declaring 80 and changing to 82 is rejected.
- **May a change go down?** SPEC.md only compares it with the previous attempt, so it may, as far as that attempt allows.
- **May an athlete take fewer than three attempts?** It's taken that they may, but the card has to say so, so that a forgotten attempt isn't taken for a withdrawal.
- **May two cards have the same name?** That would give one athlete six attempts in an event, and nothing says which card is right, so both are rejected.
- **Are "Sıla" and "Sila" one athlete?** Both can be "SILA" in capitals, so they're taken to be, like "Strauß" and "Strauss". If they're two people, both are rejected until something is added to a name.
- **Should names that are nearly alike count as the same?** They don't, so both cards get a total: "O'Neil" and "O’Neil", or "Δήμας" and "ΔΗΜΑΣ", whose capitals drop the accent. Ignoring accents and punctuation would catch those, but would also reject a "Zoe" and a "Zoë".
- **Should a line that starts with `#` be a comment?** There are none, so "# Ann Lee: …" is another athlete's card, and gets a total.
- **Should an attempt with a typing mistake still be checked against the rules?** It isn't, so `80>81>82>83` is rejected for its missing mark, and its third change is only reported once that's mended.

## Rules that must always hold
1. A card with a third change on one attempt is rejected.
2. A card is rejected if a declaration or a change is below the previous attempt in that event, or is less than a step above it when that was a good lift.
3. A legal card is never rejected.
4. My total is exactly my best good snatch plus my best good clean and jerk. A missed lift never counts.
5. With no good lift in one of the events, I get no total.
6. A card with any error gets no total, and each error is reported at its line and column, with its reason.
7. Somebody else's bad card doesn't cost me my total.

## Other rules
- A weight or a step is above 0, with at most 15 digits before the point and 3 after, apart from needless zeros. It's never rounded, and has no sign, exponent or comma.
- A weight needn't be a multiple of the step.
- The weight of an attempt is its last change, or its declaration if it has none.
- A change to the same weight counts as a change. Each change after the second is an error of its own.
- After an attempt that wasn't taken or can't be read, the next is compared with the one before it.
- An attempt that can't be read isn't checked against the rules until it's mended, nor is a line with no colon or no `|`, or anything after a second `|`.
- Names are the same if they differ only in case, the amount of spacing, invisible characters (which include control characters) or how an accent is encoded. The Turkish İ and ı count as i. A name can't contain a colon, and one that's only spaces and invisible characters is missing.
- A line is blank if it has only spaces and invisible characters. One with a control character other than a space isn't, since it may be a card that was wiped out.
- Results are in the order of the file. A card whose name is missing or isn't UTF-8 is listed as `(line N)`, and isn't compared with the others. An empty file is accepted.
- The file is UTF-8, with LF or CR LF line endings and an optional byte-order mark. Columns count characters from 1, and a tab is one.
- Control characters from a card are printed as U+FFFD.
