# Notes

## Rules that must always hold
1. A card with a third change on one attempt is rejected.
2. A card is rejected if a declaration or a change is below the previous attempt in that event, or is less than a step above it when that was a good lift.
3. A legal card is never rejected.
4. My total is exactly my best good snatch plus my best good clean and jerk. A missed lift never counts.
5. With no good lift in one of the events, I get no total.
6. A card with any error gets no total, and each error is reported at its line and column, with its reason.
7. Somebody else's bad card doesn't cost me my total.
8. In my class, nobody is placed above me unless they lifted more, or lifted the same and win the tie. Each of the three placings runs 1, 2, 3 and so on, with no gap or repeat.
9. With `--places`, every card is listed exactly once, under its own class, with the same total or rejection as without it.
10. A card in another class never changes my places, unless it shares a name with one in mine.
11. Adding `#`, a space and any words to the end of any line, mistyped or not, changes nobody's total, rejection or place. Nor does any other note.
12. A card with a number such as `#12` in its name, and no `|` before that number, is checked and listed like any other, whatever slips it has.
13. A sheet gets the same results and errors whether its lines end in LF, CR LF or CR.

## Other rules
- The step binds every declaration and change, so after a good 80 with a step of 1, declaring 80 and changing to 82 is rejected.
- A change may go down, as far as the previous attempt allows.
- An athlete may take fewer than three attempts, but the card has to say so.
- Cards with the same name are all rejected, even in different classes.
- A weight or a step is above 0, with at most 15 digits before the point and 3 after, apart from needless zeros. It's never rounded, and has no sign, exponent or comma.
- A weight needn't be a multiple of the step.
- The weight of an attempt is its last change, or its declaration if it has none.
- A change to the same weight counts as a change. Each change after the second is an error of its own.
- After an attempt that wasn't taken or can't be read, the next is compared with the one before it.
- An attempt that can't be read isn't checked against the rules until it's mended, nor is a line with no colon or no `|`, or anything after a second `|`.
- Names are the same if they differ only in case, the amount of spacing, invisible characters (which include control characters) or how an accent is encoded. The Turkish İ and ı count as i, so "Sıla" and "Sila" are the same. Accents and punctuation count, so "O'Neil" and "O’Neil" differ, as do "Δήμας" and "ΔΗΜΑΣ". A name can't contain a colon, and one that's only spaces and invisible characters is missing.
- A line is blank if it has only spaces and invisible characters. One with a control character other than a space isn't, since it may be a card that was wiped out.
- Without `--places`, results are in the order of the file. A card whose name is missing or isn't UTF-8 is listed as `(line N)`, and isn't compared with the others. An empty file is accepted.
- The file is UTF-8, with an optional byte-order mark. Columns count characters from 1, and a tab is one.
- Control characters from a card are printed as U+FFFD.
- A line is a heading if, apart from spaces and invisible characters at its ends, it starts with `[` and ends with `]`, and between them is a name that can be seen, is UTF-8 and has no `|`. Any other line that isn't blank is a card.
- A heading starts a group, which runs to the next heading. Headings with the same name, compared as athletes' names are, are groups of one class. Cards before the first heading are a class with no heading.
- Each class is placed by total, by best snatch and by best clean and jerk, heaviest first. An accepted card is placed wherever it has a weight. A rejected card has no place, and pushes nobody down.
- A tie goes to the earlier group; then, for the total only, the lighter best clean and jerk; then the lower attempt number of the best lift; then the lighter attempt just before it, and the lighter one before that; then the earlier card. The total looks at the clean and jerk's attempts. A `.` uses up its number and is lighter than any weight.
- A class is printed where its first heading stands, and under that heading's name, even if that group has no cards. A class with no cards at all prints nothing.
- Errors, their order and the exit codes are the same with or without `--places`.
