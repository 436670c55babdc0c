#!/bin/sh
# Reads logs with 200,000 remote commands, answered or not. Each takes under a second, and the time
# limit is there to catch a search through all of them for each reply or number.
set -eu

examples=$(dirname "$0")/../examples

# Prints a message 200,000 times, with the numbers from 10 in place of each @.
many() {
  seq 10 200009 | sed "s/.*/$(echo "$1" | tr @ '&')/"
}

# Puts standard input between a plan that lacks its enable and a layer. $1 is the next free number.
check() {
  {
    cat "$examples/before.sml" "$examples/plan.sml"
    echo 'S2F38 #4 <B 0>. S2F36 #5 <B 0>. S2F34 #6 <B 0>.'
    echo 'S2F34 #7 <B 0>. S2F36 #8 <B 0>. S2F38 #9 <B 1>.'
    cat
    echo 'S6F11 W <L <U4 0> <U4 500> <L <L <U4 10> <L <A "R"> <U2 1>>>'
    echo '<L <U4 11> <L <F4 1> <F4 2> <F4 3>>>>> .'
  } > conversation.sml

  timeout 20 "$PROGRAM" decode --csv "$examples/request.json" conversation.sml > out
  test "$(sed 1d out)" = R,1,1,2,3

  timeout 20 "$PROGRAM" plan "$examples/request.json" conversation.sml > out
  test "$(grep '^S' out)" = "S2F37 W #$1"
}

many 'S2F41 W #@ <L <A "START"> <L>> .' | check 200010
many 'S2F41 W #@ . S2F42 #@ .' | check 10
{ many 'S2F41 W #@ .'; many 'S2F0 #@ .' | tac; } | check 10
{ many 'S2F41 W .'; many 'S2F42 .'; } | check 10
{ many 'S2F41 W #10 .'; many 'S2F0 #10 .'; } | check 10
{ many 'S2F41 W #10 .'; many 'S2F15 W #10 . S2F16 #10 . S2F18 #10 . S2F0 .'; } | check 11
