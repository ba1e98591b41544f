       time  where  mode         uncertainty  true error  event
0:00:00.000  Elm    own cycle        unknown           -  STARTS, all red
0:00:00.500  Elm    down             unknown           -  CRASHES, flashing red
0:00:46.000  Elm    own cycle        unknown           -  STARTS, all red
0:01:02.001  Elm    own cycle        3004 ms  -2002.0 ms  main green, walk, 27.999 s early (held all red 16.001 s)
0:01:09.002  Elm    own cycle        3004 ms  -2002.0 ms  main green, flashing don't-walk (walk took 7.001 s of 7.000 s)
0:01:19.003  Elm    own cycle        3004 ms  -2002.0 ms  main green, don't walk (flashing don't-walk took 10.001 s of 10.000 s)
0:01:30.003  Elm    own cycle        3004 ms  -2002.0 ms  main yellow (spare green took 11.000 s of 11.000 s)
0:01:34.004  Elm    own cycle        3004 ms  -2002.0 ms  all red (yellow took 4.001 s of 4.000 s)
0:01:36.005  Elm    own cycle        3004 ms  -2002.0 ms  side green, walk (all-red took 2.001 s of 2.000 s)
0:01:43.006  Elm    own cycle        3004 ms  -2002.0 ms  side green, flashing don't-walk (walk took 7.001 s of 7.000 s)
0:01:52.007  Elm    own cycle        3004 ms  -2002.0 ms  side green, don't walk (flashing don't-walk took 9.001 s of 9.000 s)
0:01:56.007  Elm    own cycle        3004 ms  -2002.0 ms  side yellow (spare green took 4.000 s of 4.000 s)
0:02:00.008  Elm    own cycle        3004 ms  -2002.0 ms  all red (yellow took 4.001 s of 4.000 s)
0:02:02.009  Elm    own cycle        3004 ms  -2002.0 ms  main green, walk, 27.991 s early (all-red took 2.001 s of 2.000 s)
0:02:09.010  Elm    own cycle        3004 ms  -2002.0 ms  main green, flashing don't-walk (walk took 7.001 s of 7.000 s)
0:02:19.011  Elm    own cycle        3004 ms  -2002.0 ms  main green, don't walk (flashing don't-walk took 10.001 s of 10.000 s)
0:02:30.011  Elm    own cycle        3004 ms  -2002.0 ms  main yellow (spare green took 11.000 s of 11.000 s)
0:02:34.012  Elm    own cycle        3004 ms  -2002.0 ms  all red (yellow took 4.001 s of 4.000 s)
0:02:36.013  Elm    own cycle        3004 ms  -2002.0 ms  side green, walk (all-red took 2.001 s of 2.000 s)
0:02:43.014  Elm    own cycle        3004 ms  -2002.0 ms  side green, flashing don't-walk (walk took 7.001 s of 7.000 s)
0:02:52.015  Elm    own cycle        3004 ms  -2002.0 ms  side green, don't walk (flashing don't-walk took 9.001 s of 9.000 s)
0:02:56.015  Elm    own cycle        3004 ms  -2002.0 ms  side yellow (spare green took 4.000 s of 4.000 s)
0:03:00.016  Elm    own cycle        3004 ms  -2002.0 ms  all red (yellow took 4.001 s of 4.000 s)
0:03:02.017  Elm    own cycle        3004 ms  -2002.0 ms  BEGINS plan AM
0:03:02.017  Elm    own cycle        3004 ms  -2002.0 ms  main green, walk, 32.983 s early (all-red took 2.001 s of 2.000 s)
0:03:09.018  Elm    own cycle        3004 ms  -2002.0 ms  main green, flashing don't-walk (walk took 7.001 s of 7.000 s)
0:03:19.019  Elm    own cycle        3004 ms  -2002.0 ms  main green, don't walk (flashing don't-walk took 10.001 s of 10.000 s)
0:03:48.019  Elm    own cycle        3004 ms  -2002.0 ms  main yellow (spare green took 29.000 s of 29.000 s)
0:03:52.020  Elm    own cycle        3004 ms  -2002.0 ms  all red (yellow took 4.001 s of 4.000 s)
0:03:54.021  Elm    own cycle        3004 ms  -2002.0 ms  side green, walk (all-red took 2.001 s of 2.000 s)
0:04:01.022  Elm    own cycle        3004 ms  -2002.0 ms  side green, flashing don't-walk (walk took 7.001 s of 7.000 s)
0:04:10.023  Elm    own cycle        3004 ms  -2002.0 ms  side green, don't walk (flashing don't-walk took 9.001 s of 9.000 s)
0:04:16.023  Elm    own cycle        3004 ms  -2002.0 ms  side yellow (spare green took 6.000 s of 6.000 s)
0:04:20.024  Elm    own cycle        3004 ms  -2002.0 ms  all red (yellow took 4.001 s of 4.000 s)
0:04:22.025  Elm    own cycle        3004 ms  -2002.0 ms  main green, walk, 32.975 s early (all-red took 2.001 s of 2.000 s)
0:04:29.026  Elm    own cycle        3004 ms  -2002.0 ms  main green, flashing don't-walk (walk took 7.001 s of 7.000 s)
0:04:39.027  Elm    own cycle        3004 ms  -2002.0 ms  main green, don't walk (flashing don't-walk took 10.001 s of 10.000 s)

where  crashes  left  coordinated  worst uncertainty  worst error  greens on time
Oak          0     0       100.0%               1 ms       0.0 ms          3 of 5
Elm          1     0         0.0%                  -            -          0 of 4

from   plan  longest wait  where  missed
00:00  base     120.000 s    Elm       1
00:02    AM     170.000 s    Elm       0

Every rule held.
