#!/bin/sh
# Plays the built program, $PROGRAM, in an empty folder.
set -eu

# A whole game, with a seed of its own choosing, which can then be played again.
yes 1 | "$PROGRAM" > first
grep -q "^THE END" first
seed=$(sed -n '1s/.*(family \([0-9]*\))$/\1/p' first)
yes 1 | "$PROGRAM" --seed "$seed" > second
diff first second

# A huge line that isn't even UTF-8 is just a wrong answer.
{ head -c 20000000 /dev/zero | tr '\0' '\377'; printf '\n1\n'; } | "$PROGRAM" --seed 1 > out
grep -q "isn't one of the choices" out
grep -q "You marry" out

# A player who invites at every question has one guest in each life but the founder's.
yes "$(printf 'invite\n1')" | "$PROGRAM" --seed 3 > hosted
grep -q "^THE END" hosted
test "$(grep -c "^A Place at the Table" hosted)" = 3

# A huge name is nobody's, and any number of spaces can come before a real one.
{
  yes 1 | head -n 8
  printf 'invite '; head -c 20000000 /dev/zero | tr '\0' '\377'; echo
  printf 'invite'; head -c 20000000 /dev/zero | tr '\0' ' '; echo Walter
} | "$PROGRAM" --seed 3 > named
grep -q "^You have no brother or sister of that name" named
grep -q "^Your brother Walter sits down" named

# A sister with no story is named after as many spaces, and making it up is the life's visit.
{
  printf '%s\n' 1 1 2 2 2 1 1 2 2
  printf 'invite'; head -c 20000000 /dev/zero | tr '\0' ' '; echo Ida
  printf '1\ninvite\n'
  yes 1 | head -n 30
} | "$PROGRAM" --seed 167 > mended
grep -q "^  1. Make it up with Ida, who has no story to tell" mended
grep -q "^You have had your visit" mended
grep -q "^THE END" mended

# The example in README.md prints just what's shown there.
yes 1 | head -n 7 | "$PROGRAM" --seed 3 | grep -A 4 "1. Swallow it" > example
diff - example <<'END'
  1. Swallow it, and ask to be shown.
     [Easy] "Give a little, and keep everybody."
  2. Put them back in the window.
     [Costs 2 years: you'd live to 73, not 75] It goes against what you took
     from The Silver Watch when you were 13.
END
