where  crashes  left  coordinated  worst uncertainty  worst error  greens on time
Oak          0     0       100.0%               1 ms       0.9 ms          1 of 1

BROKEN at Oak: it gave a green too soon after starting, first seen at 0:00:19.805 (1 time in all)
BROKEN at Oak: a yellow, an all-red or a crossing was cut short, first seen at 0:00:26.738 (1 time in all)
Oak's clock drifts by 10000 ppm, and the rules count on at most 100.
