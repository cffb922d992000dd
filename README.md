# liftcheck

liftcheck is a command that checks the attempt cards of a weightlifting meet. A scorekeeper types each athlete's card as one line of a file. liftcheck prints the athlete's total, which is the best good snatch plus the best good clean and jerk, or it rejects the card and gives the position and reason for each error. It can also place the athletes in each weight class.

## Running it
These commands build the program, write three cards to the file `cards` and check them:

```sh
stet release -o out/liftcheck
cat > cards <<'END'
Ann Lee: 80+ 83>84- 84.5+ | 100+ 105>106>107+ 110-
Bo Kim:  90- 90- 90-      | 120+ . .
Cy Diaz: 70+ 70+ 72-      | 90>91>92>93+ 95- 96
END
out/liftcheck --step 1 cards
```

It prints the errors on standard error, as FILE:LINE:COLUMN and a reason:

    cards:3:14: snatch 2: the declaration of 70 is below the minimum of 71 (attempt 1 was good at 70, and the step is 1)
    cards:3:38: clean and jerk 1: the change to 93 is over the limit of 2 changes
    cards:3:48: clean and jerk 3: expected + for a good lift or - for a miss

Then it prints the results on standard output, in the order of the file. An athlete with no good lift in one of the events gets no total.

    Ann Lee: 191.5 (snatch 84.5, clean and jerk 107)
    Bo Kim: no total (no good snatch, clean and jerk 120)
    Cy Diaz: rejected

`--step` is required, and is the least that the weight must rise after a good lift. To read the cards from standard input, give `-` as the file.

The exit code is 0 if every card was accepted, even with no total, and 1 if any was rejected. It's 2 for a wrong command line or a file that can't be read, and 3 if the results couldn't be written. If they go to a pipe whose reader has stopped, as with `| head`, it's 141.

## The notation
A card is one line: a name, a colon, three snatches, a `|` and three clean and jerks. Spaces or tabs go between attempts, and never inside one. Blank lines are skipped. A line ends with LF, CR LF or a CR alone, and a file may mix them.

| Type | For |
|-|-|
| `80+` | a good lift of 80 kg |
| `82.5-` | a missed lift of 82.5 kg |
| `83>85>84+` | a declaration of 83, changes to 85 and then 84, and a good lift of 84 |
| `.` | an attempt that wasn't taken |

A line such as `[Women 59 kg]` is a heading, which names the weight class of the cards below it. Its name can't be empty or contain a `|`.

## What gets a card rejected
A card is rejected for any of these, and for nothing else:
- **It has a third change on one attempt.**
- **It has a declaration or a change that's too light.** None may be below the previous attempt in that event, and if that was a good lift, each has to be at least a step above it. An attempt's weight is its last change, or its declaration if it has none. So after a good 80 with a step of 1, `80>82+` is rejected, but `85>81+` is fine.
- **It has another card's name.** An athlete has one card in the whole file, so all the cards with one name are rejected, even in different classes. If two athletes share a name, add something to tell them apart, as in `Ann Lee #12`.
- **It has a typing mistake,** such as a missing name or mark, or an event with more or fewer than three attempts. A weight is a plain number above 0, with at most 15 digits before the point and 3 after.

What can't be read isn't checked further, so mending one error may show another. That goes for an attempt with a typing mistake, the attempts on a line with no colon or no `|`, and anything after a second `|`.

## Notes
**A `#` starts a note, unless it has a digit (0 to 9) straight after it and no `|` anywhere before it on the line.** The note runs from the first `#` that starts one to the end of the line. Any other `#` is an ordinary character.

A note can follow a card or a heading, with or without a space, or have a line to itself:

    # Referees: Ng, Ruiz and Roy
    [Women 59 kg]  # group B
    Ann Lee: 80+ 83- 83+ | 100+ 105+ .  # the jury allowed the 105

A note may hold any bytes, and is never checked or printed. The line is read as if it ended just before the note, so an error at the end of the line points at the `#`. A line with only a note is skipped, and still counts in line numbers. To strike out a line, type `#` and a space in front of it.

So `Ann Lee #12`, `#12 Ann Lee` and `[USA] #12 Ann Lee` are names, `[Session #2]` is a heading, and `#2 jury` after a card's last attempt is a note.

## Places
With `--places`, each class is placed three times, heaviest first: by total, by best snatch and by best clean and jerk. With this in `cards`:

    [Women 59 kg]
    Bo Kim: 90- 90- 90- | 120+ . .
    Di Ross: 80+ 85+ 87- | 100+ 105+ 108-
    Cy Diaz: 95+ 95+ . | 125+ . .
    Ann Lee: 80+ 83>84- 84+ | 100+ 105>106>107+ 110-

`out/liftcheck --step 1 --places cards` prints the athletes with a total by place, and then the other cards in file order:

    [Women 59 kg]
    1. Ann Lee: 191 (snatch 84 place 2, clean and jerk 107 place 2)
    2. Di Ross: 190 (snatch 85 place 1, clean and jerk 105 place 3)
    - Bo Kim: no total (no good snatch, clean and jerk 120 place 1)
    - Cy Diaz: rejected
    Places are provisional until the rejected cards are mended.

A rejected card has no place, and pushes nobody down. The errors and the exit code are the same as without `--places`. Headings are printed only with it.

A heading starts a group, which runs to the next heading. Headings with the same name are groups of one class, lifted in file order. Cards before the first heading are a class with no heading. A class is listed where its first heading stands, and under that heading's name, even if that group is empty. A class with no cards at all is left out.

No place is shared. A tie goes to whoever got there first, by the first of these that differs:
1. The earlier group.
2. For the total only, the lighter best clean and jerk. For the total, 3 and 4 then look at the clean and jerk.
3. The lower attempt number of the best lift. A `.` uses up its number.
4. The lighter attempt just before that lift, and then the lighter one before that, after any changes and whether good or missed. A `.` is lighter than any weight.
5. The earlier card, so type the cards in lot order. A number such as `#12` in a name settles no tie.

## Limits
A line can't always show what it was meant for. These follow from the rule for `#`:
- `#2 platform`, alone or after a heading, isn't a note, and is rejected as a card. Type `# 2 platform`.
- `Ann Lee #B: …` is cut at the `#`, and rejected.
- A name with a `|` before its number, such as `Cy Diaz | 87+ #14`, is cut at the `#` and rejected too. The rule about numbered cards is for a number with no `|` before it, so type `#14 Cy Diaz | 87+`.
- A line that starts with `#A12` is a note, even if it was meant as a card. `#1 Ann Lee: …` competes, so don't leave out the space when you strike out a line.

These mistakes give no error:
- A missing space makes another name, so `[Women 59kg]` and `[Women 59 kg]` are two classes.
- A card in brackets with no `|` is a heading.
- `[USA] #A12 Ann Lee: …` is the heading `[USA]` with a note, so Ann gets no result.
- `[Women 59 kg] #2 see [form 4]` is a class of its own.
- A card that's joined onto the end of a note is part of that note.
- Zero bytes in a note or beside a heading aren't reported.

## What's proved and what's tested
These rules are **proved** for any file and any step, starting from the bytes that were typed.

Lines and notes:
- A file is read as the same lines whether they all end in LF, CR LF or CR.
- A line is read just as far as its note, by the rule for `#` above. So adding a note to any line changes nothing that's read, and a number with no `|` before it never cuts a line short. The rules below are about what's left of a line.

Cards:
- Each line that isn't blank or a heading gets one result, in order, and is read as it was typed, apart from spacing, with every weight to the gram.
- A card is rejected exactly for the reasons under "What gets a card rejected". Each of its faults gets an error at the right column, and the error for an extra change or a light weight says which it is. If the card's name isn't repeated, it has each error once, from left to right, and no others.
- In an event that breaks no rule, no declaration or change is below any earlier attempt, or repeats a weight that was already lifted.
- An accepted card's total is exactly its best good snatch plus its best good clean and jerk. It has no total exactly when an event has no good lift.
- Nothing on another line changes your total or gets you rejected, unless it's a card with your name.

Classes and places:
- A line is a heading exactly when it's a name in brackets, with no `|` and nothing that can be seen around the brackets.
- Every card is in exactly one class, that of the last heading above it, with the same result as without `--places`. Headings are one class exactly when their names are the same. The first of them names the class, and sets where it's listed.
- Just the accepted cards with a total are placed by total, and just those with a good lift in an event are placed in that event. One is above another in its class exactly when it lifted more, or lifted the same and wins the tie. The places run 1, 2, 3 and so on, with no gap or repeat.
- A card in another class doesn't change your places, unless it shares a name with one in your class.
- Sorting a class for its list loses and repeats no card, and gives the order under "Places".

The command:
- It checks all that it read, with the step that it was given. It prints each result once and in order, or with `--places` the report on those results.
- Once its command line is accepted, it exits with 0 or 1 only after printing, and the code says rightly whether a card was rejected. If it's told that the results couldn't be written, it exits with 3.

The proofs take the notation from src/grammar.stet, the columns of typing mistakes from src/mistakes.stet, and the rules for a tie from `wins_tie` in src/places.stet. They're about runs that finish, and don't rule out a crash or running out of memory. `stet prove --list-claims` lists them.

These are **only tested**:
- Which names are the same, for athletes and for classes.
- That a whole sheet prints the same totals, rejections and places with notes as without, and the same results and errors with any mix of line endings, or with a letter in place of a number's `#`.
- Turning a result into its printed line, including the digits of the total, and putting the report for `--places` together from its headings, lines and places.
- The rest of each error's words, and printing the errors as FILE:LINE:COLUMN.
- Reading the command line and the file, refusing them only when they're wrong, and the exit codes 2 and 141.

`stet test --scripts` runs the tests. They compare whole sheets and their places with separate models, and damaged cards with a second reader. They also run the built program on the first example above, on 200,000 cards and with a full disk.
