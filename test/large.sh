#!/bin/sh
# Decodes and checks years of work at once: 2,000 runs of 100 layers.
set -eu

examples=$(dirname "$0")/../examples

{
  cat "$examples/before.sml" "$examples/plan.sml"
  echo 'S2F38 #4 <B 0>. S2F36 #5 <B 0>. S2F34 #6 <B 0>.'
  echo 'S2F34 #7 <B 0>. S2F36 #8 <B 0>. S2F38 #9 <B 0>.'
  awk 'BEGIN {
    print "run,layer,temperature (C),pressure (Pa),thickness (nm)" > "expected"
    for (run = 1; run <= 2000; run++) for (layer = 1; layer <= 100; layer++) {
      printf "S6F11 W <L <U4 0> <U4 500> <L\n<L <U4 10> <L <A \"R%d\"> <U2 %d>>>\n", run, layer
      printf "<L <U4 11> <L <F4 250.%d> <F4 2e-3> <F4 %d.5>>>>> .\nS6F12 <B 0> .\n", run, layer
      printf "R%d,%d,250.%d,2e-3,%d.5\n", run, layer, run, layer > "expected"
    }
  }'
} > conversation.sml

"$PROGRAM" decode --csv "$examples/request.json" conversation.sml > out
cmp expected out

"$PROGRAM" plan "$examples/request.json" conversation.sml > out
test ! -s out

# Each run has a recipe of its own, which no other run's temperature meets.
awk 'BEGIN {
  printf "{\"recipes\": ["
  for (run = 1; run <= 2000; run++) {
    printf "%s{\"name\": \"X%d\", \"prefix\": \"R%d\",\n", (run > 1 ? "," : ""), run, run
    printf "\"limits\": {\"temperature\": [250.%d, 250.%d], \"pressure\": [0, 0.002]},\n", run, run
    printf "\"layers\": ["
    for (layer = 1; layer < 100; layer++) printf "{\"thickness\": [%d, %d]},", layer, layer + 1
    printf "{\"thickness\": [null, %d]}]}\n", run
    printf "R%d: %s (X%d)\n", run, (run > 100 ? "PASS" : "FAIL"), run > "expected"
    if (run <= 100) printf "  layer 100: thickness 100.5 is above %d\n", run > "expected"
  }
  print "]}"
}' > recipes.json

code=0
"$PROGRAM" check "$examples/request.json" recipes.json conversation.sml > out || code=$?
cmp expected out
test "$code" = 4

# The first hundred runs fail, which doesn't hold back a later one.
"$PROGRAM" check "$examples/request.json" recipes.json conversation.sml --run R200 > out
echo 'R200: PASS (X200)' | cmp - out
