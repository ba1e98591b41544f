       time  where  mode         uncertainty  true error  event
0:00:00.000  Elm    own cycle        unknown           -  STARTS, all red
0:00:00.080  Elm    coordinated        42 ms    -10.0 ms  JOINS coordination
0:00:16.001  Elm    coordinated        42 ms    -10.0 ms  BEGINS plan AM
0:00:16.001  Elm    coordinated        42 ms    -10.0 ms  main green, walk, 38.999 s early (held all red 16.001 s)
0:00:23.002  Elm    coordinated        42 ms    -10.0 ms  main green, flashing don't-walk (walk took 7.001 s of 7.000 s)
0:00:33.003  Elm    coordinated        42 ms    -10.0 ms  main green, don't walk (flashing don't-walk took 10.001 s of 10.000 s)
0:00:50.000  Elm    down             unknown           -  CRASHES, flashing red
0:01:10.000  Elm    own cycle        unknown           -  STARTS, all red
0:01:26.001  Elm    own cycle        unknown           -  main green, walk, 3.999 s early (held all red 16.001 s)
0:01:33.002  Elm    own cycle        unknown           -  main green, flashing don't-walk (walk took 7.001 s of 7.000 s)
0:01:43.003  Elm    own cycle        unknown           -  main green, don't walk (flashing don't-walk took 10.001 s of 10.000 s)
0:01:54.003  Elm    own cycle        unknown           -  main yellow (spare green took 11.000 s of 11.000 s)
0:01:58.004  Elm    own cycle        unknown           -  all red (yellow took 4.001 s of 4.000 s)
0:02:00.005  Elm    own cycle        unknown           -  side green, walk (all-red took 2.001 s of 2.000 s)
0:02:07.006  Elm    own cycle        unknown           -  side green, flashing don't-walk (walk took 7.001 s of 7.000 s)
0:02:10.080  Elm    coordinated        42 ms    -10.0 ms  JOINS coordination
0:02:16.007  Elm    coordinated        42 ms    -10.0 ms  side green, don't walk (flashing don't-walk took 9.001 s of 9.000 s)
0:02:24.007  Elm    coordinated        42 ms    -10.0 ms  side yellow (spare green took 8.000 s of 4.000 s)
0:02:28.008  Elm    coordinated        42 ms    -10.0 ms  all red (yellow took 4.001 s of 4.000 s)
0:02:30.009  Elm    coordinated        42 ms    -10.0 ms  BEGINS plan AM
0:02:30.009  Elm    coordinated        42 ms    -10.0 ms  main green, walk, 15.009 s late (all-red took 2.001 s of 2.000 s)
0:02:37.010  Elm    coordinated        42 ms    -10.0 ms  main green, flashing don't-walk (walk took 7.001 s of 7.000 s)
0:02:47.011  Elm    coordinated        42 ms    -10.0 ms  main green, don't walk (flashing don't-walk took 10.001 s of 10.000 s)
0:03:06.811  Elm    coordinated        42 ms    -10.0 ms  main yellow (spare green took 19.800 s of 29.000 s)
0:03:10.812  Elm    coordinated        42 ms    -10.0 ms  all red (yellow took 4.001 s of 4.000 s)
0:03:12.813  Elm    coordinated        42 ms    -10.0 ms  side green, walk (all-red took 2.001 s of 2.000 s)
0:03:19.814  Elm    coordinated        42 ms    -10.0 ms  side green, flashing don't-walk (walk took 7.001 s of 7.000 s)
0:03:28.815  Elm    coordinated        42 ms    -10.0 ms  side green, don't walk (flashing don't-walk took 9.001 s of 9.000 s)
0:03:30.415  Elm    coordinated        42 ms    -10.0 ms  side yellow (spare green took 1.600 s of 6.000 s)
0:03:34.416  Elm    coordinated        42 ms    -10.0 ms  all red (yellow took 4.001 s of 4.000 s)
0:03:36.417  Elm    coordinated        42 ms    -10.0 ms  main green, walk, 1.417 s late (all-red took 2.001 s of 2.000 s)
0:03:43.418  Elm    coordinated        42 ms    -10.0 ms  main green, flashing don't-walk (walk took 7.001 s of 7.000 s)
0:03:53.419  Elm    coordinated        42 ms    -10.0 ms  main green, don't walk (flashing don't-walk took 10.001 s of 10.000 s)
0:04:21.010  Elm    coordinated        42 ms    -10.0 ms  main yellow (spare green took 27.591 s of 29.000 s)
0:04:25.011  Elm    coordinated        42 ms    -10.0 ms  all red (yellow took 4.001 s of 4.000 s)
0:04:27.012  Elm    coordinated        42 ms    -10.0 ms  side green, walk (all-red took 2.001 s of 2.000 s)
0:04:34.013  Elm    coordinated        42 ms    -10.0 ms  side green, flashing don't-walk (walk took 7.001 s of 7.000 s)
0:04:43.014  Elm    coordinated        42 ms    -10.0 ms  side green, don't walk (flashing don't-walk took 9.001 s of 9.000 s)
0:04:49.010  Elm    coordinated        42 ms    -10.0 ms  side yellow (spare green took 5.996 s of 6.000 s)
0:04:53.011  Elm    coordinated        42 ms    -10.0 ms  all red (yellow took 4.001 s of 4.000 s)
0:04:55.012  Elm    coordinated        42 ms    -10.0 ms  main green, walk, 0.012 s late (all-red took 2.001 s of 2.000 s)
0:05:02.013  Elm    coordinated        42 ms    -10.0 ms  main green, flashing don't-walk (walk took 7.001 s of 7.000 s)
0:05:12.014  Elm    coordinated        42 ms    -10.0 ms  main green, don't walk (flashing don't-walk took 10.001 s of 10.000 s)

where  crashes  left  coordinated  worst uncertainty  worst error  greens on time
Oak          0     0       100.0%               1 ms       0.0 ms          2 of 4
Elm          1     0        75.7%              42 ms      10.0 ms          1 of 5

from   plan  longest wait  where  missed
05:00  base             -      -       0
22:00    AM             -      -       0

Every rule held.
