expect time_between(1000.0, 1016.7) == 17

// Each frame's time is rounded, and not each gap, so the rounding doesn't add up.
expect time_between(1000.0, 1016.7) + time_between(1016.7, 1033.4) == 33

// A tab that was hidden for a minute goes on from where it was.
expect time_between(1000.0, 61_000.0) == 250
