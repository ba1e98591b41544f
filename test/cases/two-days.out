where  crashes  left  coordinated  worst uncertainty  worst error  greens on time
Oak          0     0       100.0%               1 ms       0.0 ms    2533 of 2547
Elm          0     1        93.1%             200 ms      10.0 ms    2448 of 2549
Pine         0     0        99.9%              45 ms      10.0 ms    2532 of 2551

from   plan  longest wait  where  missed
06:30    AM    9000.000 s    Elm       1
09:00  base    1230.014 s    Elm       0
15:30    PM     357.004 s    Oak       0
19:00  base     196.004 s    Oak       0

Every rule held.
