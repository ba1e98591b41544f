# The timings that the scripts give every intersection, which add up to a cycle of 90 s. This has
# no #! line, so that it's only read by them, and isn't run as a test.
main='"main": {"green": 50, "walk": 10, "flashing": 14, "yellow": 4, "all_red": 2}'
side='"side": {"green": 28, "walk": 7, "flashing": 18, "yellow": 4, "all_red": 2}'
timings="$main, $side"
