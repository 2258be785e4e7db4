# distfit

Fits probability distributions to exact, rounded or binned observations, and ranks them.
