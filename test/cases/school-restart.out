       time  where  mode         uncertainty  true error  event
0:00:00.000  Elm    own cycle        unknown           -  STARTS, all red
0:00:00.080  Elm    coordinated        42 ms    -10.0 ms  JOINS coordination
0:00:20.001  Elm    coordinated        42 ms    -10.0 ms  BEGINS plan School
0:00:20.001  Elm    coordinated        42 ms    -10.0 ms  main green, walk, 15.001 s late (held all red 20.001 s)
0:00:27.002  Elm    coordinated        42 ms    -10.0 ms  main green, flashing don't-walk (walk took 7.001 s of 7.000 s)
0:00:30.000  Elm    down             unknown           -  CRASHES, flashing red
0:00:35.000  Elm    own cycle        unknown           -  STARTS, all red
0:00:55.001  Elm    own cycle        unknown           -  main green, walk, 29.999 s early (held all red 20.001 s)
0:01:02.002  Elm    own cycle        unknown           -  main green, flashing don't-walk (walk took 7.001 s of 7.000 s)
0:01:16.003  Elm    own cycle        unknown           -  main green, don't walk (flashing don't-walk took 14.001 s of 14.000 s)
0:01:23.003  Elm    own cycle        unknown           -  main yellow (spare green took 7.000 s of 7.000 s)
0:01:27.004  Elm    own cycle        unknown           -  all red (yellow took 4.001 s of 4.000 s)
0:01:29.005  Elm    own cycle        unknown           -  side green, walk (all-red took 2.001 s of 2.000 s)
0:01:41.006  Elm    own cycle        unknown           -  side green, flashing don't-walk (walk took 12.001 s of 12.000 s)
0:01:54.007  Elm    own cycle        unknown           -  side green, don't walk (flashing don't-walk took 13.001 s of 13.000 s)
0:01:54.007  Elm    own cycle        unknown           -  side yellow (spare green took 0.000 s of 0.000 s)
0:01:58.008  Elm    own cycle        unknown           -  all red (yellow took 4.001 s of 4.000 s)
0:02:00.009  Elm    own cycle        unknown           -  main green, walk, 24.991 s early (all-red took 2.001 s of 2.000 s)
0:02:07.010  Elm    own cycle        unknown           -  main green, flashing don't-walk (walk took 7.001 s of 7.000 s)
0:02:21.011  Elm    own cycle        unknown           -  main green, don't walk (flashing don't-walk took 14.001 s of 14.000 s)
0:02:28.011  Elm    own cycle        unknown           -  main yellow (spare green took 7.000 s of 7.000 s)
0:02:32.012  Elm    own cycle        unknown           -  all red (yellow took 4.001 s of 4.000 s)
0:02:34.013  Elm    own cycle        unknown           -  side green, walk (all-red took 2.001 s of 2.000 s)
0:02:46.014  Elm    own cycle        unknown           -  side green, flashing don't-walk (walk took 12.001 s of 12.000 s)
0:02:59.015  Elm    own cycle        unknown           -  side green, don't walk (flashing don't-walk took 13.001 s of 13.000 s)
0:02:59.015  Elm    own cycle        unknown           -  side yellow (spare green took 0.000 s of 0.000 s)
0:03:00.080  Elm    coordinated        42 ms    -10.0 ms  JOINS coordination
0:03:03.016  Elm    coordinated        42 ms    -10.0 ms  all red (yellow took 4.001 s of 4.000 s)
0:03:05.017  Elm    coordinated        42 ms    -10.0 ms  BEGINS plan School
0:03:05.017  Elm    coordinated        42 ms    -10.0 ms  main green, walk, 20.017 s late (all-red took 2.001 s of 2.000 s)
0:03:12.018  Elm    coordinated        42 ms    -10.0 ms  main green, flashing don't-walk (walk took 7.001 s of 7.000 s)
0:03:26.019  Elm    coordinated        42 ms    -10.0 ms  main green, don't walk (flashing don't-walk took 14.001 s of 14.000 s)
0:03:33.819  Elm    coordinated        42 ms    -10.0 ms  main yellow (spare green took 7.800 s of 15.000 s)
0:03:37.820  Elm    coordinated        42 ms    -10.0 ms  all red (yellow took 4.001 s of 4.000 s)
0:03:39.821  Elm    coordinated        42 ms    -10.0 ms  side green, walk (all-red took 2.001 s of 2.000 s)
0:03:51.822  Elm    coordinated        42 ms    -10.0 ms  side green, flashing don't-walk (walk took 12.001 s of 12.000 s)
0:04:04.823  Elm    coordinated        42 ms    -10.0 ms  side green, don't walk (flashing don't-walk took 13.001 s of 13.000 s)
0:04:05.423  Elm    coordinated        42 ms    -10.0 ms  side yellow (spare green took 0.600 s of 7.000 s)
0:04:09.424  Elm    coordinated        42 ms    -10.0 ms  all red (yellow took 4.001 s of 4.000 s)
0:04:11.425  Elm    coordinated        42 ms    -10.0 ms  main green, walk, 6.425 s late (all-red took 2.001 s of 2.000 s)
0:04:18.426  Elm    coordinated        42 ms    -10.0 ms  main green, flashing don't-walk (walk took 7.001 s of 7.000 s)

where  crashes  left  coordinated  worst uncertainty  worst error  greens on time
Oak          0     0       100.0%               1 ms       0.0 ms          2 of 4
Elm          1     0        42.2%              42 ms      10.0 ms          0 of 5

from     plan  longest wait  where  missed
00:00  School     260.000 s    Elm       0

Every rule held.
