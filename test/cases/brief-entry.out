where  crashes  left  coordinated  worst uncertainty  worst error  greens on time
Oak          0     0       100.0%               1 ms       0.0 ms         9 of 11
Elm          0     0        99.9%              42 ms      10.0 ms         8 of 11

from   plan  longest wait  where  missed
00:00    AM     295.012 s    Elm       0
00:05  Game      60.000 s    Oak       2
00:06    AM      15.012 s    Elm       0

Every rule held.
