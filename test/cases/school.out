       time  where  mode         uncertainty  true error  event
0:00:00.000  Oak    own cycle           1 ms      0.0 ms  STARTS, all red
0:00:00.000  Oak    coordinated         1 ms      0.0 ms  JOINS coordination
0:00:20.001  Oak    coordinated         1 ms      0.0 ms  main green, walk, 0.001 s late (held all red 20.001 s)
0:00:27.002  Oak    coordinated         1 ms      0.0 ms  main green, flashing don't-walk (walk took 7.001 s of 7.000 s)
0:00:41.003  Oak    coordinated         1 ms      0.0 ms  main green, don't walk (flashing don't-walk took 14.001 s of 14.000 s)
0:00:48.000  Oak    coordinated         1 ms      0.0 ms  main yellow (spare green took 6.997 s of 7.000 s)
0:00:52.001  Oak    coordinated         1 ms      0.0 ms  all red (yellow took 4.001 s of 4.000 s)
0:00:54.002  Oak    coordinated         1 ms      0.0 ms  side green, walk (all-red took 2.001 s of 2.000 s)
0:01:01.003  Oak    coordinated         1 ms      0.0 ms  side green, flashing don't-walk (walk took 7.001 s of 7.000 s)
0:01:10.004  Oak    coordinated         1 ms      0.0 ms  side green, don't walk (flashing don't-walk took 9.001 s of 9.000 s)
0:01:14.000  Oak    coordinated         1 ms      0.0 ms  side yellow (spare green took 3.996 s of 4.000 s)
0:01:18.001  Oak    coordinated         1 ms      0.0 ms  all red (yellow took 4.001 s of 4.000 s)
0:01:20.002  Oak    coordinated         1 ms      0.0 ms  BEGINS plan School
0:01:20.002  Oak    coordinated         1 ms      0.0 ms  main green, walk, 0.002 s late (all-red took 2.001 s of 2.000 s)
0:01:27.003  Oak    coordinated         1 ms      0.0 ms  main green, flashing don't-walk (walk took 7.001 s of 7.000 s)
0:01:41.004  Oak    coordinated         1 ms      0.0 ms  main green, don't walk (flashing don't-walk took 14.001 s of 14.000 s)
0:01:56.000  Oak    coordinated         1 ms      0.0 ms  main yellow (spare green took 14.996 s of 15.000 s)
0:02:00.001  Oak    coordinated         1 ms      0.0 ms  all red (yellow took 4.001 s of 4.000 s)
0:02:02.002  Oak    coordinated         1 ms      0.0 ms  side green, walk (all-red took 2.001 s of 2.000 s)
0:02:14.003  Oak    coordinated         1 ms      0.0 ms  side green, flashing don't-walk (walk took 12.001 s of 12.000 s)
0:02:27.004  Oak    coordinated         1 ms      0.0 ms  side green, don't walk (flashing don't-walk took 13.001 s of 13.000 s)
0:02:34.000  Oak    coordinated         1 ms      0.0 ms  side yellow (spare green took 6.996 s of 7.000 s)
0:02:38.001  Oak    coordinated         1 ms      0.0 ms  all red (yellow took 4.001 s of 4.000 s)
0:02:40.002  Oak    coordinated         1 ms      0.0 ms  main green, walk, 0.002 s late (all-red took 2.001 s of 2.000 s)
0:02:47.003  Oak    coordinated         1 ms      0.0 ms  main green, flashing don't-walk (walk took 7.001 s of 7.000 s)
0:03:01.004  Oak    coordinated         1 ms      0.0 ms  main green, don't walk (flashing don't-walk took 14.001 s of 14.000 s)
0:03:16.000  Oak    coordinated         1 ms      0.0 ms  main yellow (spare green took 14.996 s of 15.000 s)
0:03:20.001  Oak    coordinated         1 ms      0.0 ms  all red (yellow took 4.001 s of 4.000 s)
0:03:22.002  Oak    coordinated         1 ms      0.0 ms  side green, walk (all-red took 2.001 s of 2.000 s)
0:03:34.003  Oak    coordinated         1 ms      0.0 ms  side green, flashing don't-walk (walk took 12.001 s of 12.000 s)
0:03:47.004  Oak    coordinated         1 ms      0.0 ms  side green, don't walk (flashing don't-walk took 13.001 s of 13.000 s)
0:03:54.000  Oak    coordinated         1 ms      0.0 ms  side yellow (spare green took 6.996 s of 7.000 s)
0:03:58.001  Oak    coordinated         1 ms      0.0 ms  all red (yellow took 4.001 s of 4.000 s)
0:04:00.002  Oak    coordinated         1 ms      0.0 ms  BEGINS plan base
0:04:00.002  Oak    coordinated         1 ms      0.0 ms  main green, walk, 19.998 s early (all-red took 2.001 s of 2.000 s)
0:04:07.003  Oak    coordinated         1 ms      0.0 ms  main green, flashing don't-walk (walk took 7.001 s of 7.000 s)
0:04:21.004  Oak    coordinated         1 ms      0.0 ms  main green, don't walk (flashing don't-walk took 14.001 s of 14.000 s)
0:04:33.604  Oak    coordinated         1 ms      0.0 ms  main yellow (spare green took 12.600 s of 7.000 s)
0:04:37.605  Oak    coordinated         1 ms      0.0 ms  all red (yellow took 4.001 s of 4.000 s)
0:04:39.606  Oak    coordinated         1 ms      0.0 ms  side green, walk (all-red took 2.001 s of 2.000 s)
0:04:46.607  Oak    coordinated         1 ms      0.0 ms  side green, flashing don't-walk (walk took 7.001 s of 7.000 s)
0:04:55.608  Oak    coordinated         1 ms      0.0 ms  side green, don't walk (flashing don't-walk took 9.001 s of 9.000 s)
0:05:03.608  Oak    coordinated         1 ms      0.0 ms  side yellow (spare green took 8.000 s of 4.000 s)
0:05:07.609  Oak    coordinated         1 ms      0.0 ms  all red (yellow took 4.001 s of 4.000 s)
0:05:09.610  Oak    coordinated         1 ms      0.0 ms  main green, walk, 10.390 s early (all-red took 2.001 s of 2.000 s)

where  crashes  left  coordinated  worst uncertainty  worst error  greens on time
Oak          0     0       100.0%               1 ms       0.0 ms          3 of 5

from     plan  longest wait  where  missed
00:00    base      20.001 s    Oak       0
00:01  School      20.002 s    Oak       0
00:03    base     130.000 s    Oak       0

Every rule held.
