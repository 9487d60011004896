# Take the Next Exit

A terminal board game in which you must announce every move, and the opposing traffic keeps you
circling by strictly legal means.
