# lockpic

Turns a hobby kernel's lock trace into a picture of the order in which its locks are taken.
