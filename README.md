# reorder
Endless reorderings that repeat every so many items, as values that compose, invert and report the delay and storage they need.
