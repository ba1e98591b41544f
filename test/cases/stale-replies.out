       time  where  mode         uncertainty  true error  event
0:00:00.000  Oak    own cycle           1 ms      0.0 ms  STARTS, all red
0:00:00.000  Oak    coordinated         1 ms      0.0 ms  JOINS coordination
0:00:00.000  Elm    own cycle        unknown           -  STARTS, all red
0:00:00.000  Elm    own cycle        unknown           -  asks the time (repeated)
0:00:00.030  Oak    coordinated         1 ms      0.0 ms  answers Elm (repeated)
0:00:00.030  Oak    coordinated         1 ms      0.0 ms  answers Elm (repeated)
0:00:00.040  Elm    down             unknown           -  CRASHES, flashing red
0:00:00.060  Elm    own cycle        unknown           -  STARTS, all red
0:00:00.060  Elm    own cycle        unknown           -  asks the time (repeated)
0:00:00.080  Elm    own cycle        unknown           -  ignores a reply from before its restart
0:00:00.080  Elm    own cycle        unknown           -  ignores a reply from before its restart
0:00:00.080  Elm    own cycle        unknown           -  ignores a reply from before its restart
0:00:00.080  Elm    own cycle        unknown           -  ignores a reply from before its restart
0:00:00.090  Oak    coordinated         1 ms      0.0 ms  answers Elm (repeated)
0:00:00.090  Oak    coordinated         1 ms      0.0 ms  answers Elm (repeated)
0:00:00.140  Elm    coordinated        42 ms    -10.0 ms  uses a reply
0:00:00.140  Elm    coordinated        42 ms    -10.0 ms  JOINS coordination
0:00:00.140  Elm    coordinated        42 ms    -10.0 ms  learns nothing from a reply
0:00:00.140  Elm    coordinated        42 ms    -10.0 ms  learns nothing from a reply
0:00:00.140  Elm    coordinated        42 ms    -10.0 ms  learns nothing from a reply

where  crashes  left  coordinated  worst uncertainty  worst error  greens on time
Oak          0     0       100.0%               1 ms       0.0 ms          0 of 0
Elm          1     0        86.0%              42 ms      10.0 ms          0 of 0

Every rule held.
