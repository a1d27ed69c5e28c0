# stackeffects

A Stet package that describes what operations take from a stack and leave on it, and checks that they fit together.
