// Step 1 of 6: Disable events
S2F37 W #4
<L [2]
  <BOOLEAN false>
  <L [1] <U4 500>>>
.

// Step 2 of 6: Unlink events
S2F35 W #5
<L [2]
  <U4 0>
  <L [1]
    <L [2]
      <U4 500>
      <L [0]>>>>
.

// Step 3 of 6: Delete reports
S2F33 W #6
<L [2]
  <U4 0>
  <L [1]
    <L [2]
      <U4 11>
      <L [0]>>>>
.

// Step 4 of 6: Define reports
S2F33 W #7
<L [2]
  <U4 0>
  <L [1]
    <L [2]
      <U4 11>
      <L [3] <U4 2001> <U4 2002> <U4 2003>>>>>
.

// Step 5 of 6: Link events
S2F35 W #8
<L [2]
  <U4 0>
  <L [1]
    <L [2]
      <U4 500>
      <L [2] <U4 10> <U4 11>>>>>
.

// Step 6 of 6: Enable events
S2F37 W #9
<L [2]
  <BOOLEAN true>
  <L [1] <U4 500>>>
.
