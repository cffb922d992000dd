# Notes

## Rules that must always hold
1. A card is rejected if it has a third change on one attempt, or a declaration or change that's below the previous attempt in that event, or less than a step above it when that was a good lift.
2. A legal card is never rejected.
3. My total is exactly my best good snatch plus my best good clean and jerk. A missed lift never counts, and with no good lift in one of the events I get no total.
4. A card with any error gets no total, and each error is reported at its line and column, with its reason.
5. Somebody else's bad card doesn't cost me my total.
6. In my class, nobody is placed above me unless they lifted more, or lifted the same and win the tie. Each of the three placings runs 1, 2, 3 and so on, with no gap or repeat.
7. With `--places`, every card is listed exactly once, under its own class, with the same total or rejection as without it.
8. A card in another class never changes my places, unless it shares a name with one in mine.
9. Adding `#`, a space and any words to the end of any line, mistyped or not, changes nobody's total, rejection or place. Nor does any other note.
10. A card with a number such as `#12` in its name, and no `|` before that number, is checked and listed like any other, whatever slips it has.
11. A sheet gets the same results and errors whether its lines end in LF, CR LF or CR.

## Other rules
These are the ones that neither SPEC.md nor README.md gives.
- A step is written as a weight is. Neither is ever rounded, or has a sign, exponent or comma, and needless zeros don't count toward its digits.
- A weight needn't be a multiple of the step.
- A change to the same weight counts as a change. Each change after the second is an error of its own.
- After an attempt that wasn't taken or can't be read, the next is compared with the one before it.
- The names of two athletes, or of two classes, are the same if they differ only in case, the amount of spacing, invisible characters (which include control characters) or how an accent is encoded. The Turkish İ and ı count as i, so "Sıla" and "Sila" are the same. Accents and punctuation count, so "O'Neil" and "O’Neil" differ, as do "Δήμας" and "ΔΗΜΑΣ".
- A name has to be UTF-8, and one that's only spaces and invisible characters is missing. An athlete's can't contain a colon. A card with no readable name is listed as `(line N)`, and isn't compared with the others.
- A heading's name runs from the line's first `[` to its last `]`. A line that's neither a heading nor blank is a card, so a mistyped heading is rejected and starts no group.
- A line is blank if it has only spaces and invisible characters. One with a control character other than a space isn't, since it may be a card that was wiped out.
- The file is UTF-8, with an optional byte-order mark, and may be empty. Columns count characters from 1, and a tab is one.
- Control characters from a card or a heading are printed as U+FFFD.
