# Reviews

## 2027-01-06, at 7928b0a
Three bugs, all where a `#` is on a card that has a typing mistake. I found no wrong total, error or place on a sheet without a `#`.

### What I tried
- 1,500 random sheets against a model of my own, with and without `--places`. They had many ties, repeated names and classes, three steps, weights a gram under the minimum, notes, numbers in names, CR LF and a byte-order mark. The results and exit codes all agreed.
- By hand, a `#` in and around names, headings and mistyped cards, and names that differ in case, accents or invisible characters.
- Links, pipes, a folder, a missing file, UTF-16, joined files, the program's own output, closed streams, bad steps and the largest weight.
- A million cards with notes (3 s), 500,000 with one name, lines of several megabytes and 20 MB of random bytes. Nothing panicked or was slow.

Each input below is the file `cards`, run with `--step 1 --places cards`.

### Bugs
**1. A mistyped card vanishes if its name starts with a lot number.** Ann's `|` is missing:

    #12 Ann Lee: 80+ 83+ 85+ 100+ 105+ 107+
    #13 Bo Kim: 70+ . . | 90+ . .

- Right: Ann is rejected with an error, the places are provisional, and the exit code is 1. README.md offers `#12 Ann Lee` as a name, and rules 6 and 9 say that each error is reported and every card is listed.
- Seen: only `1. #13 Bo Kim: 160 (…)`, with no error and exit code 0. So Bo wins, and nothing says that Ann, who lifted 192, was left out.
- The same happens with no colon (`#12 Ann Lee 80+ 83+ 85+ | 100+ 105+ 107+`) or no marks (`#12 Ann Lee: 80 83 85 | 100 105 107`). "Other rules" in NOTES.md does make these lines notes, as the ticket would, but neither open question 1 nor README.md's section on notes warns of it.

**2. Adding a note can get a rejected card accepted, and print the note.** Ann's colon and `|` are missing:

    Ann Lee 80+ 83+ 85+ 100+ 105+ 107+ # first entry: 80+ . . | 100+ . .
    Bo Kim: 70+ . . | 90+ . .

- Right: what's printed without the note, which is `- (line 1): rejected`, with Bo first and exit code 1. Rule 11 and the ticket say that a note after the last attempt changes nobody's total, rejection or place. This isn't the "one clash" of open question 1.
- Seen: `1. Ann Lee 80+ 83+ 85+ 100+ 105+ 107+ # first entry: 180 (…)`, with Bo second and exit code 0. The total comes from the note.
- `Ann Lee # withdrew, entry was: 80+ . . | 100+ . .` is placed with 180 too.

**3. With a number after the name, a missing `|` gets the wrong error.**

    Ann Lee #12: 80+ 83+ 85+ 100+ 105+ 107+

- Right: `cards:1:40: expected a | between the snatch and the clean and jerk` and `- Ann Lee #12: rejected`, as for any other name (rule 6). README.md tells scorekeepers to write names this way.
- Seen: `cards:1:1: a card starts with the athlete's name and a colon`, though it has both, and `- (line 1): rejected`. A card with no marks gets the same.
- A second, legal card for `Ann Lee #12` is then placed, where cards with the same name should all be rejected.

### For the owner to decide
The program does these as NOTES.md says, but each could hurt someone.

1. **A line struck out without the space still competes** (open question 1). `#1 Ann Lee: 80+ . . | 100+ . .` is placed, even beside Ann Lee's own card, with exit code 0. The ticket calls it a note.
2. **A note that starts with a digit needn't look much like a card to be taken for one.** `#2 jury: 105+ allowed | vote 2-1` gives eight errors, `- #2 jury: rejected`, provisional places and exit code 1.
3. **A legal card can vanish as a note, with exit code 0.** `#A12 Ann Lee: 80+ . . | 100+ . .` prints nothing. `[USA] #12 Ann Lee: 80+ . . | 100+ . .` is also a heading, so the cards below it move to a class `[USA]`. `[USA] Ann Lee #12: …` is a card.
4. **Two classes can become one, with exit code 0.** `[W [Youth] #1]` and `[W [Youth] #2]` are both the class `[W [Youth]`.
5. **A note hides a card whose line break is wrong, with exit code 0.** If a file ends in `… # ok` with no newline, and `cat` joins another to it, that one's first card is lost. A file with only CR between its lines prints nothing if it starts with a note. Without the notes, both are rejected.

## 2027-01-06, second review, at c83636d
One new bug, in a heading with a number. The code hasn't changed since the review above, so its three bugs and five cases stand.

### What I tried
I looked at what that review doesn't list. Only the headings and the cases below showed anything.
- Headings with several `#`s or brackets, mistyped headings with notes, names with a `|`, and zeros where cards were wiped out.
- Every error's line, column and words against a model of my own, on 100,000 cards, most of them damaged, with four steps and with and without notes.
- 36,000 pairs of names that differ in case, encoding or a look-alike form, against Python's Unicode tables. Direction marks and escapes in names.
- The released build, with each form of option, odd file names, a terminal, input that comes a byte at a time, a slow reader, a full or closed standard error and a limit on the output's size.
- Names with 600,000 accents, 300,000 attempts on a line, a million headings, a million bad lines and 500,000 Cyrillic names. Each took under 2 s, and the most memory was 1 GB.

Each input below is the file `cards`, run with `--step 1 --places cards`.

### Bugs
**1. A note can get a mistyped heading accepted, split its class and be printed, if the class's name has a number.** The second heading's `]` is missing:

    [Session #2]
    Ann Lee: 80+ . . | 100+ . .
    [Session #2  # late start, see [form 4]
    Bo Kim: 70+ . . | 90+ . .

- Right: what's printed without the note, which is an error at `cards:3:1`, Bo second, `- (line 3): rejected`, provisional places and exit code 1. README.md and NOTES.md say that a `#` in a class's name has a digit after it, so the second `#` starts a note. A note may hold brackets, and is never printed. With `[Session 2` on that line, the program does this.
- Seen: a second class, `[Session #2 # late start, see [form 4]`, which Bo wins. There's no error, and the exit code is 0.
- `[Session #2 # group B]` also becomes a class of its own, with exit code 0, though NOTES.md calls `[Women 59 kg # group B]` mistyped.

### For the owner to decide
The program does these as NOTES.md says, or as it can be read, but each could hurt someone.

1. **A missing space makes another class or athlete, with exit code 0.** `[Women 59 kg]` and `[Women 59kg]` each get a winner, and `Ann Lee #12` and `Ann Lee#12` are both placed. NOTES.md ignores "the amount of spacing", and doesn't say whether that includes none.
2. **A card with no `#` can vanish too.** `[USA] Ann Lee: 80+ 83+ 85+ 100+ 105+ 107+ [PB]`, whose `|` is missing, is a heading. Ann gets no result and no error, the cards below her change class, and the exit code is 0.
3. **A legal card is lost if its name has a `#`, a `|` and a class such as `87+`** (rule 3, open question 1). `#12 Ann Lee | 87+: 80+ . . | 100+ . .` prints nothing, with exit code 0, and `Ann Lee #12 | 87+: …` is told that it lacks a colon. `Ann Lee | 87+: …` is accepted.
4. **Cards that a crash turned to zeros aren't always reported.** Zero bytes on a line of their own are rejected, for that reason. But if they run up to a heading's `[`, or start in a note, there's no error and the exit code is 0.
