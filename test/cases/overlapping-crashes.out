       time  where  mode         uncertainty  true error  event
0:00:00.000  Oak    own cycle           1 ms      0.0 ms  STARTS, all red
0:00:00.000  Oak    coordinated         1 ms      0.0 ms  JOINS coordination
0:00:20.001  Oak    coordinated         1 ms      0.0 ms  main green, walk, 0.001 s late (held all red 20.001 s)
0:00:27.002  Oak    coordinated         1 ms      0.0 ms  main green, flashing don't-walk (walk took 7.001 s of 7.000 s)
0:00:30.000  Oak    down             unknown           -  CRASHES, flashing red
0:00:55.000  Oak    own cycle           1 ms      0.0 ms  STARTS, all red
0:00:55.000  Oak    coordinated         1 ms      0.0 ms  JOINS coordination
0:01:15.001  Oak    coordinated         1 ms      0.0 ms  main green, walk, 4.999 s early (held all red 20.001 s)
0:01:22.002  Oak    coordinated         1 ms      0.0 ms  main green, flashing don't-walk (walk took 7.001 s of 7.000 s)
0:01:36.003  Oak    coordinated         1 ms      0.0 ms  main green, don't walk (flashing don't-walk took 14.001 s of 14.000 s)

where  crashes  left  coordinated  worst uncertainty  worst error  greens on time
Oak          1     0        75.0%               1 ms       0.0 ms          1 of 2
Elm          0     0        99.9%              42 ms      10.0 ms          1 of 2

Every rule held.
