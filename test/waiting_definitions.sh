#!/bin/sh
# Checks 200,000 layers while 20,000 S2F33s pile up with no reply. It takes about two seconds, and
# the time limit is there to catch a search through all of them for each event.
set -eu

examples=$(dirname "$0")/../examples

# From run 50,001 on, they'd give report 11 as many variables as it has.
{
  cat "$examples/before.sml" "$examples/plan.sml"
  echo 'S2F38 #4 <B 0>. S2F36 #5 <B 0>. S2F34 #6 <B 0>.'
  echo 'S2F34 #7 <B 0>. S2F36 #8 <B 0>. S2F38 #9 <B 0>.'
  awk 'BEGIN {
    for (run = 1; run <= 100000; run++) {
      if (run % 5 == 1) {
        printf "S2F33 W #%d <L <U4 0> <L <L <U4 11> ", run
        printf "<L <U4 %d> <U4 1> %s>>>> .\n", run, (run > 50000 ? "<U4 2>" : "")
      }
      for (layer = 1; layer <= 2; layer++) {
        printf "S6F11 W <L <U4 0> <U4 500> <L <L <U4 10> <L <A \"AR-%d\"> <U2 %d>>> ", run, layer
        printf "<L <U4 11> <L <F4 250> <F4 2e-3> <F4 %d>>>>> .\n", (layer == 1 ? 14 : 33)
      }
      printf "AR-%d: %s (AR2)\n", run, (run > 50000 ? "HOLD" : "PASS") > "expected"
    }
  }'
} > conversation.sml

code=0
timeout 30 "$PROGRAM" check "$examples/request.json" "$examples/recipes.json" conversation.sml \
  > out 2> err || code=$?
test "$code" = 1
grep -v 'definition in doubt$' out | cmp expected -
test "$(grep -c 'report 11 may have been redefined$' err)" = 100000
