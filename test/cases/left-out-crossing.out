       time  where  mode         uncertainty  true error  event
0:00:00.000  Oak    own cycle           1 ms      0.0 ms  STARTS, all red
0:00:00.000  Oak    coordinated         1 ms      0.0 ms  JOINS coordination
0:00:20.001  Oak    coordinated         1 ms      0.0 ms  main green, walk, 0.001 s late (held all red 20.001 s)
0:00:27.002  Oak    coordinated         1 ms      0.0 ms  main green, flashing don't-walk (walk took 7.001 s of 7.000 s)
0:00:41.003  Oak    coordinated         1 ms      0.0 ms  main green, don't walk (flashing don't-walk took 14.001 s of 14.000 s)
0:00:48.000  Oak    coordinated         1 ms      0.0 ms  main yellow (spare green took 6.997 s of 7.000 s)
0:00:52.001  Oak    coordinated         1 ms      0.0 ms  all red (yellow took 4.001 s of 4.000 s)
0:00:54.002  Oak    coordinated         1 ms      0.0 ms  side green, walk (all-red took 2.001 s of 2.000 s)
0:01:01.003  Oak    coordinated         1 ms      0.0 ms  side green, flashing don't-walk (walk took 7.001 s of 7.000 s)
0:01:10.004  Oak    coordinated         1 ms      0.0 ms  side green, don't walk (flashing don't-walk took 9.001 s of 9.000 s)
0:01:14.000  Oak    coordinated         1 ms      0.0 ms  side yellow (spare green took 3.996 s of 4.000 s)
0:01:18.001  Oak    coordinated         1 ms      0.0 ms  all red (yellow took 4.001 s of 4.000 s)
0:01:20.002  Oak    coordinated         1 ms      0.0 ms  BEGINS plan School
0:01:20.002  Oak    coordinated         1 ms      0.0 ms  main green, walk, 0.002 s late (all-red took 2.001 s of 2.000 s)
0:01:35.503  Oak    coordinated         1 ms      0.0 ms  main green, flashing don't-walk (walk took 15.501 s of 15.500 s)
0:01:49.504  Oak    coordinated         1 ms      0.0 ms  main green, don't walk (flashing don't-walk took 14.001 s of 14.000 s)
0:02:00.000  Oak    coordinated         1 ms      0.0 ms  main yellow (spare green took 10.496 s of 10.500 s)
0:02:04.001  Oak    coordinated         1 ms      0.0 ms  all red (yellow took 4.001 s of 4.000 s)
0:02:06.002  Oak    coordinated         1 ms      0.0 ms  side green, walk (all-red took 2.001 s of 2.000 s)
0:02:13.003  Oak    coordinated         1 ms      0.0 ms  side green, flashing don't-walk (walk took 7.001 s of 7.000 s)
0:02:25.004  Oak    coordinated         1 ms      0.0 ms  side green, don't walk (flashing don't-walk took 12.001 s of 12.000 s)
0:02:34.000  Oak    coordinated         1 ms      0.0 ms  side yellow (spare green took 8.996 s of 9.000 s)
0:02:38.001  Oak    coordinated         1 ms      0.0 ms  all red (yellow took 4.001 s of 4.000 s)
0:02:40.002  Oak    coordinated         1 ms      0.0 ms  BEGINS plan AM
0:02:40.002  Oak    coordinated         1 ms      0.0 ms  main green, walk, 0.002 s late (all-red took 2.001 s of 2.000 s)
0:02:47.003  Oak    coordinated         1 ms      0.0 ms  main green, flashing don't-walk (walk took 7.001 s of 7.000 s)
0:03:01.004  Oak    coordinated         1 ms      0.0 ms  main green, don't walk (flashing don't-walk took 14.001 s of 14.000 s)
0:03:24.000  Oak    coordinated         1 ms      0.0 ms  main yellow (spare green took 22.996 s of 23.000 s)
0:03:28.001  Oak    coordinated         1 ms      0.0 ms  all red (yellow took 4.001 s of 4.000 s)
0:03:30.002  Oak    coordinated         1 ms      0.0 ms  side green, walk (all-red took 2.001 s of 2.000 s)
0:03:40.003  Oak    coordinated         1 ms      0.0 ms  side green, flashing don't-walk (walk took 10.001 s of 10.000 s)
0:03:49.004  Oak    coordinated         1 ms      0.0 ms  side green, don't walk (flashing don't-walk took 9.001 s of 9.000 s)
0:03:54.000  Oak    coordinated         1 ms      0.0 ms  side yellow (spare green took 4.996 s of 5.000 s)
0:03:58.001  Oak    coordinated         1 ms      0.0 ms  all red (yellow took 4.001 s of 4.000 s)
0:04:00.002  Oak    coordinated         1 ms      0.0 ms  main green, walk, 0.002 s late (all-red took 2.001 s of 2.000 s)
0:04:07.003  Oak    coordinated         1 ms      0.0 ms  main green, flashing don't-walk (walk took 7.001 s of 7.000 s)

where  crashes  left  coordinated  worst uncertainty  worst error  greens on time
Oak          0     0       100.0%               1 ms       0.0 ms          4 of 4

from     plan  longest wait  where  missed
00:00    base      20.001 s    Oak       0
00:01  School      20.002 s    Oak       0
00:02      AM      40.002 s    Oak       0

Every rule held.
