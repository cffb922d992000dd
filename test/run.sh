#!/bin/sh
# Runs the built program, $PROGRAM, on README.md's example, on large sheets and on a full disk.
set -eu

# Checks the file `cards`, saves what's printed in `out` and `err`, and expects an exit code. A
# second argument names a file to use in place of `out`. $options go on the command line.
options=
check_cards() {
  code=0
  "$PROGRAM" --step 1 $options cards > "${2:-out}" 2> err || code=$?
  [ "$code" = "$1" ] || { echo "expected exit code $1, but got $code: $(head -n 3 err)"; exit 1; }
}

expect_last_line() {
  last=$(tail -n 1 "$1")
  [ "$last" = "$2" ] || { echo "expected $1 to end with '$2', but got '$last'"; exit 1; }
}

# Checks the file `cards` with standard output on a full disk.
expect_lost_results() {
  check_cards 3 /dev/full
  expect_last_line err 'liftcheck: the results are incomplete: "standard output": the disk is full'
}

cat > cards <<'END'
Ann Lee: 80+ 83>84- 84.5+ | 100+ 105>106>107+ 110-
Bo Kim:  90- 90- 90-      | 120+ . .
Cy Diaz: 70+ 70+ 72-      | 90>91>92>93+ 95- 96
END
check_cards 1
diff - out <<'END'
Ann Lee: 191.5 (snatch 84.5, clean and jerk 107)
Bo Kim: no total (no good snatch, clean and jerk 120)
Cy Diaz: rejected
END
diff - err <<'END'
cards:3:14: snatch 2: the declaration of 70 is below the minimum of 71 (attempt 1 was good at 70, and the step is 1)
cards:3:38: clean and jerk 1: the change to 93 is over the limit of 2 changes
cards:3:48: clean and jerk 3: expected + for a good lift or - for a miss
END

# Many cards.
seq 200000 | sed 's/.*/Lifter &: 80+ 83>84- 84+ | 100+ 105>106>107+ 110-/' > cards
check_cards 0
[ "$(wc -l < out)" -eq 200000 ]
expect_last_line out 'Lifter 200000: 191 (snatch 84, clean and jerk 107)'

# Results that can't be written give exit code 3, whether the write fails part way or only at the
# end, and even if a card was rejected.
expect_lost_results
echo 'Ann: 80+ . . | 100+ . .' > cards
expect_lost_results
echo 'Ann: 80+ 80+ . | 100+ . .' > cards
expect_lost_results

# Many errors on one line.
{ printf 'A: 1'; seq 200000 | sed 's/.*/>1/' | tr -d '\n'; echo '+ . . | . . .'; } > cards
check_cards 1
[ "$(wc -l < err)" -eq 199998 ]
expect_last_line err 'cards:1:400004: snatch 1: the change to 1 is over the limit of 2 changes'

# Places for many cards that are all tied, in one group and then in a group each.
options=--places
card='80+ 83>84- 84+ | 100+ 105>106>107+ 110-'
seq 200000 | sed 's/.*/&. Lifter &: 191 (snatch 84 place &, clean and jerk 107 place &)/' > tied
seq 200000 | sed "s/.*/Lifter &: $card/" > cards
check_cards 0
cmp tied out
seq 200000 | awk -v card="$card" '{ print "[Open]\nLifter " $1 ": " card }' > cards
check_cards 0
{ echo '[Open]'; cat tied; } | cmp - out

# Places for many classes.
seq 200000 | awk -v card="$card" '{ print "[Class " $1 "]\nLifter " $1 ": " card }' > cards
check_cards 0
[ "$(wc -l < out)" -eq 599999 ]
expect_last_line out '1. Lifter 200000: 191 (snatch 84 place 1, clean and jerk 107 place 1)'

# Places that can't be written give exit code 3 too.
expect_lost_results
echo 'Ann: 80+ 80+ . | 100+ . .' > cards
expect_lost_results

# Many notes, on cards with a # in their names.
seq 200000 | sed 's/.*/&. Lifter #&: 191 (snatch 84 place &, clean and jerk 107 place &)/' > tied
seq 200000 | awk -v card="$card" '{ print "# [B]\nLifter #" $1 ": " card " # jury: 2|1" }' > cards
check_cards 0
cmp tied out

# The same, with a CR alone at the end of each line.
tr '\n' '\r' < cards > cr_cards
mv cr_cards cards
check_cards 0
cmp tied out

# Lines with a great many #s.
hashes=$(seq 200000 | sed 's/.*/#1/' | tr -d '\n')
printf '%s\n' "# $hashes" "[$hashes] # $hashes" "$hashes: $card $hashes" > cards
check_cards 0
printf '%s\n' "[$hashes]" "1. $hashes: 191 (snatch 84 place 1, clean and jerk 107 place 1)" > placed
cmp placed out
printf '%s\n' "$hashes" "[A] $hashes" "$hashes: $hashes" > cards
check_cards 1
[ "$(grep -c ': rejected$' out)" -eq 3 ]
