#!/bin/sh
set -eu
# Plays the built program, $PROGRAM. This runs in an empty folder.

# A whole game at the slowest level, with the largest seed.
yes pass | "$PROGRAM" --seed 4294967295 --level hard > out
tail -n 1 out | grep -q '^The game is over. The computer wins'

# Counting turns in every round leaves a game as it would have been.
yes pass | "$PROGRAM" --seed 74 > quiet
yes "$(printf 'route pip o\nplan\nthreats\npass')" | "$PROGRAM" --seed 74 > out
[ "$(grep -c '^Turns to hold' out)" = 16 ]
played='^(You|Computer|Round|The |[+|])'
[ "$(grep -E "$played" out)" = "$(grep -E "$played" quiet)" ]

# So does taking back an order in every round. With this seed, the computer never eats.
yes pass | "$PROGRAM" --seed 29 > quiet
{ yes "$(printf 'pass\nundo\nundo\npass')" | head -n 60; echo pass; } | "$PROGRAM" --seed 29 > out
[ "$(grep -c '^Your last order is taken back' out)" = 15 ]
[ "$(grep -c "^There's no order to take back" out)" = 15 ]
[ "$(tail -n 20 out)" = "$(tail -n 20 quiet)" ]

# Bytes that aren't text, and a 10 MB line, are only typos.
{ printf '\377\000\033[2J\n'; head -c 10000000 /dev/zero | tr '\0' p; printf '\nmap\r\n'; } > in
"$PROGRAM" --seed 1 < in > out
[ "$(grep -c "^That isn't an order" out)" = 2 ]
tail -n 1 out | grep -q '^Round 1 of 16'

# The instructions fit an 80-column terminal.
printf 'help\nrules\nreach\npip\n' | "$PROGRAM" --seed 1 > out
[ -z "$(awk 'length > 80' out)" ]

# Over pipes, the question arrives before the program waits for its answer.
mkfifo orders replies
timeout 30 "$PROGRAM" --seed 1 < orders > replies &
exec 3> orders 4< replies
while read -r line <&4 && [ "$line" != 'Round 1 of 16. Your order?' ]; do :; done
echo quit >&3
read -r line <&4
[ "$line" = 'You leave the sponge.' ]
wait $!
