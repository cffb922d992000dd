# Reviews

## 2027-01-06, at 7928b0a
Three bugs, all where a `#` is on a card that has a typing mistake. I found no wrong total, error or place on a sheet without a `#`.

### What I tried
- 1,500 random sheets against a model of my own, with and without `--places`. They had many ties, repeated names and classes, three steps, weights a gram under the minimum, notes, numbers in names, CR LF and a byte-order mark. The results and exit codes all agreed.
- By hand, a `#` in and around names, headings and mistyped cards, and names that differ in case, accents or invisible characters.
- Links, pipes, a folder, a missing file, UTF-16, joined files, the program's own output, closed streams, bad steps and the largest weight.
- A million cards with notes (3 s), 500,000 with one name, lines of several megabytes and 20 MB of random bytes. Nothing panicked or was slow.

Each input below is the file `cards`, run with `--step 1 --places cards`.

### Bugs
**1. A mistyped card vanishes if its name starts with a lot number.** Ann's `|` is missing:

    #12 Ann Lee: 80+ 83+ 85+ 100+ 105+ 107+
    #13 Bo Kim: 70+ . . | 90+ . .

- Right: Ann is rejected with an error, the places are provisional, and the exit code is 1. README.md offers `#12 Ann Lee` as a name, and rules 6 and 9 say that each error is reported and every card is listed.
- Seen: only `1. #13 Bo Kim: 160 (…)`, with no error and exit code 0. So Bo wins, and nothing says that Ann, who lifted 192, was left out.
- The same happens with no colon (`#12 Ann Lee 80+ 83+ 85+ | 100+ 105+ 107+`) or no marks (`#12 Ann Lee: 80 83 85 | 100 105 107`). "Other rules" in NOTES.md does make these lines notes, as the ticket would, but neither open question 1 nor README.md's section on notes warns of it.

**2. Adding a note can get a rejected card accepted, and print the note.** Ann's colon and `|` are missing:

    Ann Lee 80+ 83+ 85+ 100+ 105+ 107+ # first entry: 80+ . . | 100+ . .
    Bo Kim: 70+ . . | 90+ . .

- Right: what's printed without the note, which is `- (line 1): rejected`, with Bo first and exit code 1. Rule 11 and the ticket say that a note after the last attempt changes nobody's total, rejection or place. This isn't the "one clash" of open question 1.
- Seen: `1. Ann Lee 80+ 83+ 85+ 100+ 105+ 107+ # first entry: 180 (…)`, with Bo second and exit code 0. The total comes from the note.
- `Ann Lee # withdrew, entry was: 80+ . . | 100+ . .` is placed with 180 too.

**3. With a number after the name, a missing `|` gets the wrong error.**

    Ann Lee #12: 80+ 83+ 85+ 100+ 105+ 107+

- Right: `cards:1:40: expected a | between the snatch and the clean and jerk` and `- Ann Lee #12: rejected`, as for any other name (rule 6). README.md tells scorekeepers to write names this way.
- Seen: `cards:1:1: a card starts with the athlete's name and a colon`, though it has both, and `- (line 1): rejected`. A card with no marks gets the same.
- A second, legal card for `Ann Lee #12` is then placed, where cards with the same name should all be rejected.

### For the owner to decide
The program does these as NOTES.md says, but each could hurt someone.

1. **A line struck out without the space still competes** (open question 1). `#1 Ann Lee: 80+ . . | 100+ . .` is placed, even beside Ann Lee's own card, with exit code 0. The ticket calls it a note.
2. **A note that starts with a digit needn't look much like a card to be taken for one.** `#2 jury: 105+ allowed | vote 2-1` gives eight errors, `- #2 jury: rejected`, provisional places and exit code 1.
3. **A legal card can vanish as a note, with exit code 0.** `#A12 Ann Lee: 80+ . . | 100+ . .` prints nothing. `[USA] #12 Ann Lee: 80+ . . | 100+ . .` is also a heading, so the cards below it move to a class `[USA]`. `[USA] Ann Lee #12: …` is a card.
4. **Two classes can become one, with exit code 0.** `[W [Youth] #1]` and `[W [Youth] #2]` are both the class `[W [Youth]`.
5. **A note hides a card whose line break is wrong, with exit code 0.** If a file ends in `… # ok` with no newline, and `cat` joins another to it, that one's first card is lost. A file with only CR between its lines prints nothing if it starts with a note. Without the notes, both are rejected.
