       time  where  mode         uncertainty  true error  event
0:00:00.000  Oak    own cycle           1 ms      0.0 ms  STARTS, all red
0:00:00.000  Oak    coordinated         1 ms      0.0 ms  JOINS coordination
0:00:16.001  Oak    coordinated         1 ms      0.0 ms  main green, walk, 0.001 s late (held all red 16.001 s)
0:00:23.002  Oak    coordinated         1 ms      0.0 ms  main green, flashing don't-walk (walk took 7.001 s of 7.000 s)
0:00:33.003  Oak    coordinated         1 ms      0.0 ms  main green, don't walk (flashing don't-walk took 10.001 s of 10.000 s)
0:00:44.000  Oak    coordinated         1 ms      0.0 ms  main yellow (spare green took 10.997 s of 11.000 s)
0:00:48.001  Oak    coordinated         1 ms      0.0 ms  all red (yellow took 4.001 s of 4.000 s)
0:00:50.002  Oak    coordinated         1 ms      0.0 ms  side green, walk (all-red took 2.001 s of 2.000 s)
0:00:57.003  Oak    coordinated         1 ms      0.0 ms  side green, flashing don't-walk (walk took 7.001 s of 7.000 s)
0:01:06.004  Oak    coordinated         1 ms      0.0 ms  side green, don't walk (flashing don't-walk took 9.001 s of 9.000 s)
0:01:10.000  Oak    coordinated         1 ms      0.0 ms  side yellow (spare green took 3.996 s of 4.000 s)
0:01:14.001  Oak    coordinated         1 ms      0.0 ms  all red (yellow took 4.001 s of 4.000 s)
0:01:16.002  Oak    coordinated         1 ms      0.0 ms  BEGINS plan AM
0:01:16.002  Oak    coordinated         1 ms      0.0 ms  main green, walk, 36.002 s late (all-red took 2.001 s of 2.000 s)
0:01:23.003  Oak    coordinated         1 ms      0.0 ms  main green, flashing don't-walk (walk took 7.001 s of 7.000 s)
0:01:33.004  Oak    coordinated         1 ms      0.0 ms  main green, don't walk (flashing don't-walk took 10.001 s of 10.000 s)
0:01:51.204  Oak    coordinated         1 ms      0.0 ms  main yellow (spare green took 18.200 s of 27.000 s)
0:01:55.205  Oak    coordinated         1 ms      0.0 ms  all red (yellow took 4.001 s of 4.000 s)
0:01:57.206  Oak    coordinated         1 ms      0.0 ms  side green, walk (all-red took 2.001 s of 2.000 s)
0:02:04.207  Oak    coordinated         1 ms      0.0 ms  side green, flashing don't-walk (walk took 7.001 s of 7.000 s)
0:02:13.208  Oak    coordinated         1 ms      0.0 ms  side green, don't walk (flashing don't-walk took 9.001 s of 9.000 s)
0:02:16.408  Oak    coordinated         1 ms      0.0 ms  side yellow (spare green took 3.200 s of 8.000 s)
0:02:20.409  Oak    coordinated         1 ms      0.0 ms  all red (yellow took 4.001 s of 4.000 s)
0:02:22.410  Oak    coordinated         1 ms      0.0 ms  main green, walk, 22.410 s late (all-red took 2.001 s of 2.000 s)
0:02:29.411  Oak    coordinated         1 ms      0.0 ms  main green, flashing don't-walk (walk took 7.001 s of 7.000 s)
0:02:39.412  Oak    coordinated         1 ms      0.0 ms  main green, don't walk (flashing don't-walk took 10.001 s of 10.000 s)
0:02:57.612  Oak    coordinated         1 ms      0.0 ms  main yellow (spare green took 18.200 s of 27.000 s)
0:03:01.613  Oak    coordinated         1 ms      0.0 ms  all red (yellow took 4.001 s of 4.000 s)
0:03:03.614  Oak    coordinated         1 ms      0.0 ms  side green, walk (all-red took 2.001 s of 2.000 s)
0:03:10.615  Oak    coordinated         1 ms      0.0 ms  side green, flashing don't-walk (walk took 7.001 s of 7.000 s)
0:03:19.616  Oak    coordinated         1 ms      0.0 ms  side green, don't walk (flashing don't-walk took 9.001 s of 9.000 s)
0:03:22.816  Oak    coordinated         1 ms      0.0 ms  side yellow (spare green took 3.200 s of 8.000 s)
0:03:26.817  Oak    coordinated         1 ms      0.0 ms  all red (yellow took 4.001 s of 4.000 s)
0:03:28.818  Oak    coordinated         1 ms      0.0 ms  main green, walk, 8.818 s late (all-red took 2.001 s of 2.000 s)
0:03:35.819  Oak    coordinated         1 ms      0.0 ms  main green, flashing don't-walk (walk took 7.001 s of 7.000 s)
0:03:45.820  Oak    coordinated         1 ms      0.0 ms  main green, don't walk (flashing don't-walk took 10.001 s of 10.000 s)
0:04:04.020  Oak    coordinated         1 ms      0.0 ms  main yellow (spare green took 18.200 s of 27.000 s)
0:04:08.021  Oak    coordinated         1 ms      0.0 ms  all red (yellow took 4.001 s of 4.000 s)
0:04:10.022  Oak    coordinated         1 ms      0.0 ms  side green, walk (all-red took 2.001 s of 2.000 s)
0:04:17.023  Oak    coordinated         1 ms      0.0 ms  side green, flashing don't-walk (walk took 7.001 s of 7.000 s)
0:04:26.024  Oak    coordinated         1 ms      0.0 ms  side green, don't walk (flashing don't-walk took 9.001 s of 9.000 s)
0:04:34.000  Oak    coordinated         1 ms      0.0 ms  side yellow (spare green took 7.976 s of 8.000 s)
0:04:38.001  Oak    coordinated         1 ms      0.0 ms  all red (yellow took 4.001 s of 4.000 s)
0:04:40.002  Oak    coordinated         1 ms      0.0 ms  main green, walk, 0.002 s late (all-red took 2.001 s of 2.000 s)
0:04:47.003  Oak    coordinated         1 ms      0.0 ms  main green, flashing don't-walk (walk took 7.001 s of 7.000 s)
0:04:57.004  Oak    coordinated         1 ms      0.0 ms  main green, don't walk (flashing don't-walk took 10.001 s of 10.000 s)
0:05:24.000  Oak    coordinated         1 ms      0.0 ms  main yellow (spare green took 26.996 s of 27.000 s)
0:05:28.001  Oak    coordinated         1 ms      0.0 ms  all red (yellow took 4.001 s of 4.000 s)
0:05:30.002  Oak    coordinated         1 ms      0.0 ms  side green, walk (all-red took 2.001 s of 2.000 s)
0:05:37.003  Oak    coordinated         1 ms      0.0 ms  side green, flashing don't-walk (walk took 7.001 s of 7.000 s)
0:05:46.004  Oak    coordinated         1 ms      0.0 ms  side green, don't walk (flashing don't-walk took 9.001 s of 9.000 s)
0:05:54.000  Oak    coordinated         1 ms      0.0 ms  side yellow (spare green took 7.996 s of 8.000 s)
0:05:58.001  Oak    coordinated         1 ms      0.0 ms  all red (yellow took 4.001 s of 4.000 s)
0:06:00.002  Oak    coordinated         1 ms      0.0 ms  main green, walk, 0.002 s late (all-red took 2.001 s of 2.000 s)
0:06:07.003  Oak    coordinated         1 ms      0.0 ms  main green, flashing don't-walk (walk took 7.001 s of 7.000 s)

where  crashes  left  coordinated  worst uncertainty  worst error  greens on time
Oak          0     0       100.0%               1 ms       0.0 ms          3 of 6

from   plan  longest wait  where  missed
00:00  base      16.001 s    Oak       0
00:01    AM     220.002 s    Oak       0
06:30  base             -      -       0

Every rule held.
