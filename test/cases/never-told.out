       time  where  mode         uncertainty  true error  event
0:00:00.000  Elm    own cycle        unknown           -  STARTS, all red
0:00:22.001  Elm    own cycle        unknown           -  main green, walk, 2.999 s early (held all red 22.001 s)
0:00:32.002  Elm    own cycle        unknown           -  main green, flashing don't-walk (walk took 10.001 s of 10.000 s)
0:00:48.003  Elm    own cycle        unknown           -  main green, don't walk (flashing don't-walk took 16.001 s of 16.000 s)
0:00:50.003  Elm    own cycle        unknown           -  main yellow (spare green took 2.000 s of 2.000 s)
0:00:54.004  Elm    own cycle        unknown           -  all red (yellow took 4.001 s of 4.000 s)
0:00:56.005  Elm    own cycle        unknown           -  side green, walk (all-red took 2.001 s of 2.000 s)
0:01:03.006  Elm    own cycle        unknown           -  side green, flashing don't-walk (walk took 7.001 s of 7.000 s)
0:01:13.007  Elm    own cycle        unknown           -  side green, don't walk (flashing don't-walk took 10.001 s of 10.000 s)
0:01:16.007  Elm    own cycle        unknown           -  side yellow (spare green took 3.000 s of 3.000 s)
0:01:20.008  Elm    own cycle        unknown           -  all red (yellow took 4.001 s of 4.000 s)
0:01:22.009  Elm    own cycle        unknown           -  main green, walk, 2.991 s early (all-red took 2.001 s of 2.000 s)
0:01:32.010  Elm    own cycle        unknown           -  main green, flashing don't-walk (walk took 10.001 s of 10.000 s)
0:01:48.011  Elm    own cycle        unknown           -  main green, don't walk (flashing don't-walk took 16.001 s of 16.000 s)
0:01:50.011  Elm    own cycle        unknown           -  main yellow (spare green took 2.000 s of 2.000 s)
0:01:54.012  Elm    own cycle        unknown           -  all red (yellow took 4.001 s of 4.000 s)
0:01:56.013  Elm    own cycle        unknown           -  side green, walk (all-red took 2.001 s of 2.000 s)
0:02:03.014  Elm    own cycle        unknown           -  side green, flashing don't-walk (walk took 7.001 s of 7.000 s)
0:02:13.015  Elm    own cycle        unknown           -  side green, don't walk (flashing don't-walk took 10.001 s of 10.000 s)
0:02:16.015  Elm    own cycle        unknown           -  side yellow (spare green took 3.000 s of 3.000 s)
0:02:20.016  Elm    own cycle        unknown           -  all red (yellow took 4.001 s of 4.000 s)
0:02:22.017  Elm    own cycle        unknown           -  main green, walk, 2.983 s early (all-red took 2.001 s of 2.000 s)

where  crashes  left  coordinated  worst uncertainty  worst error  greens on time
Oak          0     0       100.0%               1 ms       0.0 ms          3 of 3
Elm          0     0         0.0%                  -            -          0 of 3

from   plan  longest wait  where  missed
08:00    AM             -      -       0
15:00    PM             -      -       0
16:00  base             -      -       0

Every rule held.
