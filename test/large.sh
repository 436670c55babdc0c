#!/bin/sh
# Decodes years of work at once: 2,000 runs of 100 layers.
set -eu

examples=$(dirname "$0")/../examples

{
  cat "$examples/before.sml" "$examples/plan.sml"
  echo 'S2F38 #4 <B 0>. S2F36 #5 <B 0>. S2F34 #6 <B 0>.'
  echo 'S2F34 #7 <B 0>. S2F36 #8 <B 0>. S2F38 #9 <B 0>.'
  awk 'BEGIN {
    print "run,layer,temperature (C),pressure (Pa),thickness (nm)" > "expected"
    for (run = 1; run <= 2000; run++) for (layer = 1; layer <= 100; layer++) {
      printf "S6F11 W <L <U4 0> <U4 500> <L\n<L <U4 10> <L <A \"R%d\"> <U2 %d>>>\n", run, layer
      printf "<L <U4 11> <L <F4 250.%d> <F4 2e-3> <F4 %d.5>>>>> .\nS6F12 <B 0> .\n", run, layer
      printf "R%d,%d,250.%d,2e-3,%d.5\n", run, layer, run, layer > "expected"
    }
  }'
} > conversation.sml

"$PROGRAM" decode --csv "$examples/request.json" conversation.sml > out
cmp expected out

"$PROGRAM" plan "$examples/request.json" conversation.sml > out
test ! -s out
