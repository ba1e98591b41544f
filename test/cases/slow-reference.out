where  crashes  left  coordinated  worst uncertainty  worst error  greens on time
Oak          0     0       100.0%               1 ms       0.4 ms          0 of 0

No broken rule was seen, but a small lapse may have been missed.
Oak's clock drifts by -101 ppm, and the rules count on at most 100.
