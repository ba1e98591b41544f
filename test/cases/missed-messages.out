       time  where  mode         uncertainty  true error  event
0:00:00.000  Oak    own cycle           1 ms      0.0 ms  STARTS, all red
0:00:00.000  Oak    coordinated         1 ms      0.0 ms  JOINS coordination
0:00:00.000  Elm    own cycle        unknown           -  STARTS, all red
0:00:00.000  Elm    own cycle        unknown           -  asks the time
0:00:00.030  Oak    coordinated         1 ms      0.0 ms  answers Elm
0:00:00.080  Elm    coordinated        42 ms    -10.0 ms  uses a reply
0:00:00.080  Elm    coordinated        42 ms    -10.0 ms  JOINS coordination
0:00:03.000  Elm    coordinated        42 ms    -10.0 ms  asks the time
0:00:03.030  Oak    coordinated         1 ms      0.0 ms  misses a request from Elm (cut off)
0:00:05.000  Oak    down             unknown           -  CRASHES, flashing red
0:00:06.000  Elm    coordinated        42 ms    -10.0 ms  asks the time
0:00:06.030  Oak    down             unknown           -  misses a request from Elm (down)
0:00:07.000  Oak    own cycle           1 ms      0.0 ms  STARTS, all red
0:00:07.000  Oak    coordinated         1 ms      0.0 ms  JOINS coordination
0:00:09.000  Elm    coordinated        42 ms    -10.0 ms  asks the time
0:00:09.030  Oak    coordinated         1 ms      0.0 ms  answers Elm
0:00:09.080  Elm    coordinated        42 ms    -10.0 ms  misses a reply (cut off)
0:00:12.000  Elm    coordinated        42 ms    -10.0 ms  asks the time (lost)
0:00:15.000  Elm    coordinated        42 ms    -10.0 ms  asks the time
0:00:15.030  Oak    coordinated         1 ms      0.0 ms  answers Elm
0:00:15.050  Elm    down             unknown           -  CRASHES, flashing red
0:00:15.080  Elm    down             unknown           -  misses a reply (down)
0:00:17.050  Elm    own cycle        unknown           -  STARTS, all red
0:00:17.050  Elm    own cycle        unknown           -  asks the time
0:00:17.080  Oak    coordinated         1 ms      0.0 ms  answers Elm
0:00:17.130  Elm    coordinated        42 ms    -10.0 ms  uses a reply
0:00:17.130  Elm    coordinated        42 ms    -10.0 ms  JOINS coordination

where  crashes  left  coordinated  worst uncertainty  worst error  greens on time
Oak          1     0        89.4%               1 ms       0.0 ms          0 of 0
Elm          1     0        88.6%              42 ms      10.0 ms          0 of 0

Every rule held.
