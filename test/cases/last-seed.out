where  crashes  left  coordinated  worst uncertainty  worst error  greens on time
Oak          3     0        99.1%               1 ms       0.0 ms       94 of 105
Elm          1     0        99.0%              55 ms      16.0 ms       97 of 105
Pine         1     1        89.5%             200 ms      84.0 ms       90 of 105

from     plan  longest wait  where  missed
00:30  School     549.997 s   Pine       0
01:30    base     340.004 s   Pine       0

Every rule held.
