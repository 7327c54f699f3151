# The Crowded Endless Stair

A game for the terminal. Climb a staircase that returns to its own bottom.
