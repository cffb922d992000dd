# liftcheck

Checks weightlifting attempt cards. It prints each athlete's total, or rejects the card with the position and reason for each error.

Build it with `stet release -o out/liftcheck`. Then, with this in the file `cards`:

    Ann Lee: 80+ 83>84- 84.5+ | 100+ 105>106>107+ 110-
    Bo Kim:  90- 90- 90-      | 120+ . .
    Cy Diaz: 70+ 70+ 72-      | 90>91>92>93+ 95- 96

`out/liftcheck --step 1 cards` prints the errors on standard error, as FILE:LINE:COLUMN,

    cards:3:14: snatch 2: the declaration of 70 is below the minimum of 71 (attempt 1 was good at 70, and the step is 1)
    cards:3:38: clean and jerk 1: the change to 93 is over the limit of 2 changes
    cards:3:48: clean and jerk 3: expected + for a good lift or - for a miss

and the results on standard output:

    Ann Lee: 191.5 (snatch 84.5, clean and jerk 107)
    Bo Kim: no total (no good snatch, clean and jerk 120)
    Cy Diaz: rejected

`--step` is required, and is the least that the weight must rise after a good lift. The file `-` is standard input.

The exit code is 0 if every card was accepted, even with no total, and 1 if any was rejected. It's 2 for a wrong command line or a file that can't be read, and 3 if the results couldn't be written. If they go to a pipe whose reader has stopped, as with `| head`, it's 141.

## The notation
A card is one line: a name, a colon, three snatches, a `|` and three clean and jerks. Spaces or tabs go between attempts, and never inside one. Blank lines are skipped. A line ends with LF, CR LF or a CR alone, and a file may mix them.

| Type | For |
|-|-|
| `80+` | a good lift of 80 kg |
| `82.5-` | a missed lift of 82.5 kg |
| `83>85>84+` | a declaration of 83, changes to 85 and then 84, and a good lift of 84 |
| `.` | an attempt that wasn't taken |

An athlete has one card in the whole file. If two share a name, add something to tell them apart, as in `Ann Lee #12`.

A line such as `[Women 59 kg]` is a heading, which names the weight class of the cards below it. Its name can't be empty or contain a `|`.

## Notes
**A `#` starts a note, unless it has a digit (0 to 9) straight after it and no `|` anywhere before it on the line.** The note runs from the first `#` that starts one to the end of the line. Any other `#` is an ordinary character.

A note can follow a card or a heading, with or without a space, or have a line to itself:

    # Referees: Ng, Ruiz and Roy
    [Women 59 kg]  # group B
    Ann Lee: 80+ 83- 83+ | 100+ 105+ .  # the jury allowed the 105

A note may hold any bytes, and is never checked or printed. The line is read as if it ended just before the note, so an error at the end of the line points at the `#`. A line with only a note is skipped, and still counts in line numbers. To strike out a line, type `#` and a space in front of it.

So `Ann Lee #12`, `#12 Ann Lee` and `[USA] #12 Ann Lee` are names, `[Session #2]` is a heading, and `#2 jury` after a card's last attempt is a note.

## Places
With `--places`, each class is placed three times, heaviest first: by total, by best snatch and by best clean and jerk. With this in `cards`:

    [Women 59 kg]
    Bo Kim: 90- 90- 90- | 120+ . .
    Di Ross: 80+ 85+ 87- | 100+ 105+ 108-
    Cy Diaz: 95+ 95+ . | 125+ . .
    Ann Lee: 80+ 83>84- 84+ | 100+ 105>106>107+ 110-

`out/liftcheck --step 1 --places cards` prints the athletes with a total by place, and then the other cards in file order:

    [Women 59 kg]
    1. Ann Lee: 191 (snatch 84 place 2, clean and jerk 107 place 2)
    2. Di Ross: 190 (snatch 85 place 1, clean and jerk 105 place 3)
    - Bo Kim: no total (no good snatch, clean and jerk 120 place 1)
    - Cy Diaz: rejected
    Places are provisional until the rejected cards are mended.

A rejected card has no place, and pushes nobody down. The errors and the exit code are the same as without `--places`, when headings print nothing.

A heading starts a group, which runs to the next heading. Headings with the same name are groups of one class, lifted in file order. Cards before the first heading are a class with no heading. Classes are printed in the order that they first appear, and one with no cards is left out.

No place is shared. A tie goes to whoever got there first, by the first of these that differs:
1. The earlier group.
2. For the total only, the lighter best clean and jerk. For the total, 3 and 4 then look at the clean and jerk.
3. The lower attempt number of the best lift. A `.` uses up its number.
4. The lighter attempt just before that lift, and then the lighter one before that, after any changes and whether good or missed. A `.` is lighter than any weight.
5. The earlier card, so type the cards in lot order.

## Limits
A line can't always show what it was meant for. These follow from the rule for `#`:
- `#2 platform`, alone or after a heading, isn't a note, and is rejected as a card. Type `# 2 platform`.
- `Ann Lee #B: …` is cut at the `#`, and rejected.
- A name with a `|` before its number, such as `Cy Diaz | 87+ #14`, is cut at the `#` and rejected too. The rule about numbered cards is for a number with no `|` before it, so type `#14 Cy Diaz | 87+`.
- A line that starts with `#A12` is a note, even if it was meant as a card. `#1 Ann Lee: …` competes, so don't leave out the space when you strike out a line.

And these give no error:
- A missing space makes another name, so `[Women 59kg]` and `[Women 59 kg]` are two classes.
- A card in brackets with no `|` is a heading.
- `[USA] #A12 Ann Lee: …` is the heading `[USA]` with a note, so Ann gets no result.
- `[Women 59 kg] #2 see [form 4]` is a class of its own.
- A card that's joined onto the end of a note is part of that note.
- Zero bytes in a note or beside a heading aren't reported.

## What's proved and what's tested
These rules are proved for any file and any step, starting from the bytes that were typed.

**Lines and notes**
- A file is read as the same lines, with the same numbers, whether they all end in LF, CR LF or CR.
- A line is read just as far as its note, by the rule for `#` above, whatever bytes the note holds.
- Adding `#`, a space and anything else to the end of a line, mistyped or not, doesn't change what's read of it. The space can be left out, unless a digit comes next and the line has no `|`.
- A line with only a note is read as a blank one. So `#` and a space strike out any line.
- A number such as `#12` with no `|` before it never cuts a line short, whatever slips the line has. Just as much is read as with a letter in place of the `#`.

Every rule below is about what's left of a line once its note is cut off.

**Cards**
- Each line that isn't blank or a heading gets one result, in order, with its line number.
- A card is read as it was typed: its name, apart from spacing, and every attempt, declaration, change and mark, in order, with every weight to the gram. A line that isn't in the notation, such as one with a fourth attempt, is rejected.
- A card is rejected exactly when it has a typing mistake, has another card's name or breaks a rule. It breaks a rule with a third change on an attempt, or with a declaration or change that's below the previous attempt, or less than a step above it if that was good.
- A rejected card has an error at the right column for each typing mistake, each broken rule and a repeated name. The error for a broken rule says which rule it is.
- What can't be read isn't checked further. An attempt with a typing mistake isn't checked against the rules, and attempts aren't looked at in a line with no colon or no `|`, or after a second `|`.
- A card whose name isn't repeated has no other errors, and has each one once, from left to right.
- In an event that breaks no rule, no declaration or change is below any earlier attempt, or repeats a weight that was already lifted.
- An accepted card's total is exactly its best good snatch plus its best good clean and jerk. It has no total exactly when an event has no good lift.
- Nothing on another line changes your total or gets you rejected, unless it's a card with your name.

**Classes and places**
- A line is a heading exactly when it's a name in brackets, with no `|` and nothing that can be seen around the brackets.
- Every card is in exactly one class, that of the last heading above it, with the same result as without `--places`.
- Headings are one class exactly when their names are the same. The first of them names the class, and sets where it's listed.
- In a class, just the accepted cards with a total are placed by total, and just those with a good lift in an event are placed in that event.
- One card is above another exactly when it lifted more, or lifted the same and wins by the five rules for a tie. The places run 1, 2, 3 and so on, with no gap or repeat.
- A card in another class doesn't change your places, unless it shares a name with one in your class.
- Sorting a class for its list loses and repeats no card. Those with a total come first, by place, and the others follow in file order.

**The command**
- It checks all that it read, with the step that it was given.
- It prints each result once, in order. With `--places`, it prints the report on those same results.
- Once its command line is accepted, it exits with 0 or 1 only after printing them, and the code says rightly whether a card was rejected. If it's told that they couldn't be written, it exits with 3.

The proofs take the notation, the end of a line and the start of a note from src/grammar.stet, the columns of typing mistakes from src/mistakes.stet, and the rules for a tie from `wins_tie` in src/places.stet. They're about runs that finish, and don't rule out a crash or running out of memory. `stet prove --list-claims` lists them.

**Only tested**
- Which names are the same, for athletes and for classes.
- That a whole sheet prints the same totals, rejections and places with notes as without, and the same results and errors with any mix of line endings, or with a letter in place of a number's `#`.
- Turning a result into its printed line, including the digits of the total.
- Putting the report for `--places` together: its headings, each card's line with its three places, the empty lines and the line that says places are provisional.
- The rest of each error's words, and printing the errors as FILE:LINE:COLUMN.
- Reading the command line and the file, refusing them only when they're wrong, and the exit codes 2 and 141.

The tests compare whole sheets and their places with separate models, with and without notes, and damaged cards with a second reader. They add numbers, notes and mixed endings to lines with random slips. They try names with every letter that has a case, and with every invisible character. They also run the built program on 200,000 cards, also placing them when all are tied, each has its own class or each has a note, and with a full disk for exit code 3.
