// The chamber's earlier setup, in which report 11 has no thickness.
S2F33 W #1
<L [2]
  <U4 0>
  <L [2]
    <L [2] <U4 10> <L [2] <U4 1001> <U4 1002>>>
    <L [2] <U4 11> <L [2] <U4 2001> <U4 2002>>>>>
.
S2F34 #1 <B 0x00> .
S2F35 W #2 <L [2] <U4 0> <L [1] <L [2] <U4 500> <L [2] <U4 10> <U4 11>>>>> .
S2F36 #2 <B 0x00> .
S2F37 W #3 <L [2] <BOOLEAN true> <L [1] <U4 500>>> .
S2F38 #3 <B 0x00> .

S6F11 W #101 <L [3] <U4 0> <U4 500> <L [2]
  <L [2] <U4 10> <L [2] <A "AR-0412"> <U2 1>>>
  <L [2] <U4 11> <L [2] <F4 249.8> <F4 0.0021>>>>> .
S6F12 #101 <B 0x00> .

// The plan's six steps. The chamber refuses the new definition once.
S2F37 W #4 <L [2] <BOOLEAN false> <L [1] <U4 500>>> .
S2F38 #4 <B 0x00> .
S2F35 W #5 <L [2] <U4 0> <L [1] <L [2] <U4 500> <L [0]>>>> .
S2F36 #5 <B 0x00> .
S2F33 W #6 <L [2] <U4 0> <L [1] <L [2] <U4 11> <L [0]>>>> .
S2F34 #6 <B 0x00> .
S2F33 W #7 <L [2] <U4 0> <L [1] <L [2] <U4 11> <L [3] <U4 2001> <U4 2002> <U4 2003>>>>> .
S2F34 #7 <B 0x01> .
S2F33 W #8 <L [2] <U4 0> <L [1] <L [2] <U4 11> <L [3] <U4 2001> <U4 2002> <U4 2003>>>>> .
S2F34 #8 <B 0x00> .
S2F35 W #9 <L [2] <U4 0> <L [1] <L [2] <U4 500> <L [2] <U4 10> <U4 11>>>>> .
S2F36 #9 <B 0x00> .
S2F37 W #10 <L [2] <BOOLEAN true> <L [1] <U4 500>>> .
S2F38 #10 <B 0x00> .

// The next run has thickness, but the pressure gauge sends text for its second layer.
S6F11 W #102 <L [3] <U4 0> <U4 500> <L [2]
  <L [2] <U4 10> <L [2] <A "AR-0413"> <U2 1>>>
  <L [2] <U4 11> <L [3] <F4 250.1> <F4 0.0020> <F4 14.2>>>>> .
S6F12 #102 <B 0x00> .
S6F11 W #103 <L [3] <U4 0> <U4 500> <L [2]
  <L [2] <U4 10> <L [2] <A "AR-0413"> <U2 2>>>
  <L [2] <U4 11> <L [3] <F4 250.4> <A "OVER"> <F4 33.0>>>>> .
S6F12 #103 <B 0x00> .
S6F11 W #104 <L [3] <U4 0> <U4 500> <L [2]
  <L [2] <U4 10> <L [2] <A "AR-0413"> <U2 3>>>
  <L [2] <U4 11> <L [3] <F4 250.9> <F4 0.0023> <F4 118.6>>>>> .
S6F12 #104 <B 0x00> .
