       time  where  mode         uncertainty  true error  event
0:00:00.000  Elm    own cycle        unknown           -  STARTS, all red
0:00:00.000  Elm    own cycle        unknown           -  asks the time
0:00:01.000  Elm    own cycle        unknown           -  asks the time
0:00:01.496  Elm    coordinated       752 ms   -717.0 ms  uses a reply
0:00:01.496  Elm    coordinated       752 ms   -717.0 ms  JOINS coordination
0:00:02.000  Elm    coordinated       754 ms   -717.0 ms  asks the time
0:00:02.496  Elm    coordinated       752 ms   -717.0 ms  uses a reply
0:00:03.000  Elm    coordinated       754 ms   -717.0 ms  asks the time (lost)
0:00:03.496  Elm    coordinated       755 ms   -717.0 ms  misses a reply (cut off)
0:00:03.496  Elm    own cycle         755 ms   -717.0 ms  LEAVES coordination

where  crashes  left  coordinated  worst uncertainty  worst error  greens on time
Oak          0     0       100.0%               1 ms       0.0 ms          0 of 0
Elm          0     1        50.0%             754 ms     717.0 ms          0 of 0

Every rule held.
