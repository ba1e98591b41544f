       time  where  mode         uncertainty  true error  event
0:00:00.000  Elm    own cycle        unknown           -  STARTS, all red
0:00:00.080  Elm    coordinated        43 ms    -10.0 ms  JOINS coordination
0:00:20.021  Elm    coordinated        83 ms    -10.0 ms  main green, walk, 19.979 s early (held all red 20.021 s)
0:00:27.029  Elm    coordinated        97 ms    -10.0 ms  main green, flashing don't-walk (walk took 7.008 s of 7.000 s)
0:00:41.044  Elm    coordinated       125 ms    -10.0 ms  main green, don't walk (flashing don't-walk took 14.015 s of 14.000 s)
0:00:50.923  Elm    own cycle         145 ms    -10.0 ms  LEAVES coordination
0:00:50.923  Elm    own cycle         145 ms    -10.0 ms  main yellow (spare green took 9.879 s of 7.000 s)
0:00:54.928  Elm    own cycle         153 ms    -10.0 ms  all red (yellow took 4.005 s of 4.000 s)
0:00:56.931  Elm    own cycle         157 ms    -10.0 ms  side green, walk (all-red took 2.003 s of 2.000 s)
0:01:03.939  Elm    own cycle         171 ms    -10.0 ms  side green, flashing don't-walk (walk took 7.008 s of 7.000 s)
0:01:12.949  Elm    own cycle         189 ms    -10.0 ms  side green, don't walk (flashing don't-walk took 9.010 s of 9.000 s)
0:01:16.949  Elm    own cycle         197 ms    -10.0 ms  side yellow (spare green took 4.000 s of 4.000 s)
0:01:20.954  Elm    own cycle         205 ms    -10.0 ms  all red (yellow took 4.005 s of 4.000 s)
0:01:22.957  Elm    own cycle         209 ms    -10.0 ms  main green, walk, 17.043 s early (all-red took 2.003 s of 2.000 s)
0:01:29.965  Elm    own cycle         223 ms    -10.0 ms  main green, flashing don't-walk (walk took 7.008 s of 7.000 s)
0:01:30.080  Elm    coordinated        43 ms    -10.0 ms  JOINS coordination
0:01:43.980  Elm    coordinated        50 ms    -10.0 ms  main green, don't walk (flashing don't-walk took 14.015 s of 14.000 s)
0:01:56.580  Elm    coordinated        56 ms    -10.0 ms  main yellow (spare green took 12.600 s of 7.000 s)
0:02:00.585  Elm    coordinated        44 ms    -10.0 ms  all red (yellow took 4.005 s of 4.000 s)
0:02:02.588  Elm    coordinated        48 ms    -10.0 ms  side green, walk (all-red took 2.003 s of 2.000 s)
0:02:09.596  Elm    coordinated        62 ms    -10.0 ms  side green, flashing don't-walk (walk took 7.008 s of 7.000 s)

where  crashes  left  coordinated  worst uncertainty  worst error  greens on time
Oak          0     0       100.0%               1 ms       0.0 ms          2 of 2
Elm          0     1        69.8%             144 ms      10.0 ms          0 of 2

Every rule held.
