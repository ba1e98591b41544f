       time  where  mode         uncertainty  true error  event
0:00:00.000  Elm    own cycle        unknown           -  STARTS, all red
0:00:20.001  Elm    own cycle        unknown           -  main green, walk, 5.001 s late (held all red 20.001 s)
0:00:27.002  Elm    own cycle        unknown           -  main green, flashing don't-walk (walk took 7.001 s of 7.000 s)
0:00:30.080  Elm    coordinated        42 ms    -10.0 ms  JOINS coordination
0:00:41.003  Elm    coordinated        42 ms    -10.0 ms  main green, don't walk (flashing don't-walk took 14.001 s of 14.000 s)
0:00:48.003  Elm    coordinated        42 ms    -10.0 ms  main yellow (spare green took 7.000 s of 7.000 s)
0:00:52.004  Elm    coordinated        42 ms    -10.0 ms  all red (yellow took 4.001 s of 4.000 s)
0:00:54.005  Elm    coordinated        42 ms    -10.0 ms  side green, walk (all-red took 2.001 s of 2.000 s)
0:01:02.006  Elm    coordinated        42 ms    -10.0 ms  side green, flashing don't-walk (walk took 8.001 s of 8.000 s)
0:01:12.007  Elm    coordinated        42 ms    -10.0 ms  side green, don't walk (flashing don't-walk took 10.001 s of 10.000 s)
0:01:14.007  Elm    coordinated        42 ms    -10.0 ms  side yellow (spare green took 2.000 s of 2.000 s)
0:01:18.008  Elm    coordinated        42 ms    -10.0 ms  all red (yellow took 4.001 s of 4.000 s)
0:01:20.009  Elm    coordinated        42 ms    -10.0 ms  main green, walk, 5.009 s late (all-red took 2.001 s of 2.000 s)
0:01:27.010  Elm    coordinated        42 ms    -10.0 ms  main green, flashing don't-walk (walk took 7.001 s of 7.000 s)
0:01:41.011  Elm    coordinated        42 ms    -10.0 ms  main green, don't walk (flashing don't-walk took 14.001 s of 14.000 s)
0:01:43.010  Elm    coordinated        42 ms    -10.0 ms  main yellow (spare green took 1.999 s of 7.000 s)
0:01:47.011  Elm    coordinated        42 ms    -10.0 ms  all red (yellow took 4.001 s of 4.000 s)
0:01:49.012  Elm    coordinated        42 ms    -10.0 ms  side green, walk (all-red took 2.001 s of 2.000 s)
0:01:56.013  Elm    coordinated        42 ms    -10.0 ms  side green, flashing don't-walk (walk took 7.001 s of 7.000 s)

where  crashes  left  coordinated  worst uncertainty  worst error  greens on time
Oak          0     0       100.0%               1 ms       0.0 ms          2 of 2
Elm          0     0        74.9%              42 ms      10.0 ms          0 of 2

from     plan  longest wait  where  missed
00:00    base     120.000 s    Elm       0
08:00  School             -      -       0

Every rule held.
