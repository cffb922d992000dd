# liftcheck

Checks weightlifting attempt cards. It prints each athlete's total, or rejects the card with the position and reason for each error.

Build it with `stet release -o out/liftcheck`. Then, with this in the file `cards`:

    Ann Lee: 80+ 83>84- 84.5+ | 100+ 105>106>107+ 110-
    Bo Kim:  90- 90- 90-      | 120+ . .
    Cy Diaz: 70+ 70+ 72-      | 90>91>92>93+ 95- 96

`out/liftcheck --step 1 cards` prints the errors on standard error, as FILE:LINE:COLUMN,

    cards:3:14: snatch 2: the declaration of 70 is below the minimum of 71 (attempt 1 was good at 70, and the step is 1)
    cards:3:38: clean and jerk 1: the change to 93 is over the limit of 2 changes
    cards:3:48: clean and jerk 3: expected + for a good lift or - for a miss

and the results on standard output:

    Ann Lee: 191.5 (snatch 84.5, clean and jerk 107)
    Bo Kim: no total (no good snatch, clean and jerk 120)
    Cy Diaz: rejected

`--step` is required, and is the least that the weight must rise after a good lift. The file `-` is standard input.

The exit code is 0 if every card was accepted, even with no total, and 1 if any was rejected. It's 2 for a wrong command line or a file that can't be read, and 3 if the results couldn't be written. If they go to a pipe whose reader has stopped, as with `| head`, it's 141.

## The notation
A card is one line: a name, a colon, three snatches, a `|` and three clean and jerks. Spaces or tabs go between attempts, and never inside one. Blank lines are skipped.

| Type | For |
|-|-|
| `80+` | a good lift of 80 kg |
| `82.5-` | a missed lift of 82.5 kg |
| `83>85>84+` | a declaration of 83, changes to 85 and then 84, and a good lift of 84 |
| `.` | an attempt that wasn't taken |

An athlete has one card. If two share a name, add something to tell them apart, as in `Ann Lee #12`.

## What's proved and what's tested
Proved, for any card once it has been read, and any step:
- A card is rejected exactly when it has a third change on an attempt, a declaration or change below the previous attempt, one that's less than a step above a previous attempt that was good, or a mistake that was found in reading it. Every declaration and change that breaks a rule is found, and no other.
- In an event that passes, no declaration or change is below any earlier attempt, or repeats a weight that was already lifted.
- An accepted card's total is exactly its best good snatch plus its best good clean and jerk. It has no total exactly when an event has no good lift.

Only tested: reading the notation and the step, counting the attempts, finding repeated names, the positions and words of the errors, printing the results, and the exit codes. The tests compare whole sheets with a separate model, and run the built program on 200,000 cards.
