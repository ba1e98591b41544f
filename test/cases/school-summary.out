where  crashes  left  coordinated  worst uncertainty  worst error  greens on time
Oak          0     0       100.0%               1 ms       0.0 ms        19 of 26
Elm          0     0        99.9%              45 ms      10.0 ms        16 of 25

from     plan  longest wait  where  missed
00:00    base      85.014 s    Elm       0
00:05  School     395.014 s    Elm       0
00:20    base     325.014 s    Elm       0

Every rule held.
