// The chamber's earlier setup, in which report 11 has no thickness.
S2F33 W #1
<L [2]
  <U4 0>
  <L [2]
    <L [2] <U4 10> <L [2] <U4 1001> <U4 1002>>>
    <L [2] <U4 11> <L [2] <U4 2001> <U4 2002>>>>>
.
S2F34 #1 <B 0x00> .
S2F35 W #2 <L [2] <U4 0> <L [1] <L [2] <U4 500> <L [2] <U4 10> <U4 11>>>>> .
S2F36 #2 <B 0x00> .
S2F37 W #3 <L [2] <BOOLEAN true> <L [1] <U4 500>>> .
S2F38 #3 <B 0x00> .
