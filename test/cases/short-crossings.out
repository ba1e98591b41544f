       time  where  mode         uncertainty  true error  event
0:00:00.000  Elm    own cycle        unknown           -  STARTS, all red
0:00:00.080  Elm    coordinated        43 ms    -10.0 ms  JOINS coordination
0:00:20.003  Elm    coordinated        45 ms    -10.0 ms  main green, walk, 4.997 s early (held all red 20.003 s)
0:00:27.005  Elm    coordinated        44 ms    -10.0 ms  main green, flashing don't-walk (walk took 7.002 s of 7.000 s)
0:00:41.008  Elm    coordinated        43 ms    -10.0 ms  main green, don't walk (flashing don't-walk took 14.003 s of 14.000 s)
0:00:53.010  Elm    coordinated        43 ms    -10.0 ms  main yellow (spare green took 12.002 s of 7.000 s)
0:00:57.012  Elm    coordinated        44 ms    -10.0 ms  all red (yellow took 4.002 s of 4.000 s)
0:00:59.014  Elm    coordinated        44 ms    -10.0 ms  side green, walk (all-red took 2.002 s of 2.000 s)
0:01:06.016  Elm    coordinated        44 ms    -10.0 ms  side green, flashing don't-walk (walk took 7.002 s of 7.000 s)
0:01:15.018  Elm    coordinated        44 ms    -10.0 ms  side green, don't walk (flashing don't-walk took 9.002 s of 9.000 s)
0:01:19.010  Elm    coordinated        44 ms    -10.0 ms  side yellow (spare green took 3.992 s of 4.000 s)
0:01:23.012  Elm    coordinated        43 ms    -10.0 ms  all red (yellow took 4.002 s of 4.000 s)
0:01:25.014  Elm    coordinated        44 ms    -10.0 ms  BEGINS plan Night
0:01:25.014  Elm    coordinated        44 ms    -10.0 ms  main green, walk, 0.014 s late (all-red took 2.002 s of 2.000 s)
0:01:29.016  Elm    coordinated        44 ms    -10.0 ms  main green, flashing don't-walk (walk took 4.002 s of 4.000 s)
0:01:43.019  Elm    coordinated        43 ms    -10.0 ms  main green, don't walk (flashing don't-walk took 14.003 s of 14.000 s)
0:01:45.010  Elm    coordinated        44 ms    -10.0 ms  main yellow (spare green took 1.991 s of 2.000 s)
0:01:49.012  Elm    coordinated        44 ms    -10.0 ms  all red (yellow took 4.002 s of 4.000 s)
0:01:51.014  Elm    coordinated        43 ms    -10.0 ms  side green, walk (all-red took 2.002 s of 2.000 s)
0:01:55.016  Elm    coordinated        44 ms    -10.0 ms  side green, flashing don't-walk (walk took 4.002 s of 4.000 s)
0:02:04.018  Elm    coordinated        43 ms    -10.0 ms  side green, don't walk (flashing don't-walk took 9.002 s of 9.000 s)
0:02:04.018  Elm    coordinated        43 ms    -10.0 ms  side yellow (spare green took 0.000 s of 0.000 s)
0:02:08.020  Elm    coordinated        44 ms    -10.0 ms  all red (yellow took 4.002 s of 4.000 s)
0:02:10.022  Elm    coordinated        45 ms    -10.0 ms  main green, walk, 0.022 s late (all-red took 2.002 s of 2.000 s)
0:02:14.024  Elm    coordinated        43 ms    -10.0 ms  main green, flashing don't-walk (walk took 4.002 s of 4.000 s)
0:02:28.027  Elm    coordinated        44 ms    -10.0 ms  main green, don't walk (flashing don't-walk took 14.003 s of 14.000 s)
0:02:30.010  Elm    coordinated        45 ms    -10.0 ms  main yellow (spare green took 1.983 s of 2.000 s)
0:02:34.012  Elm    coordinated        43 ms    -10.0 ms  all red (yellow took 4.002 s of 4.000 s)
0:02:36.014  Elm    coordinated        44 ms    -10.0 ms  side green, walk (all-red took 2.002 s of 2.000 s)
0:02:40.016  Elm    coordinated        45 ms    -10.0 ms  side green, flashing don't-walk (walk took 4.002 s of 4.000 s)
0:02:49.018  Elm    coordinated        44 ms    -10.0 ms  side green, don't walk (flashing don't-walk took 9.002 s of 9.000 s)
0:02:49.018  Elm    coordinated        44 ms    -10.0 ms  side yellow (spare green took 0.000 s of 0.000 s)
0:02:53.020  Elm    coordinated        43 ms    -10.0 ms  all red (yellow took 4.002 s of 4.000 s)
0:02:55.022  Elm    coordinated        44 ms    -10.0 ms  main green, walk, 0.022 s late (all-red took 2.002 s of 2.000 s)
0:02:59.024  Elm    coordinated        44 ms    -10.0 ms  main green, flashing don't-walk (walk took 4.002 s of 4.000 s)
0:03:13.027  Elm    coordinated        43 ms    -10.0 ms  main green, don't walk (flashing don't-walk took 14.003 s of 14.000 s)
0:03:15.010  Elm    coordinated        44 ms    -10.0 ms  main yellow (spare green took 1.983 s of 2.000 s)
0:03:19.012  Elm    coordinated        44 ms    -10.0 ms  all red (yellow took 4.002 s of 4.000 s)

where  crashes  left  coordinated  worst uncertainty  worst error  greens on time
Oak          0     0       100.0%               1 ms       0.0 ms          4 of 4
Elm          0     0        99.9%              45 ms      10.0 ms          3 of 4

from    plan  longest wait  where  missed
00:00   base      60.000 s    Elm       1
00:01  Night      25.014 s    Elm       0

Every rule held.
