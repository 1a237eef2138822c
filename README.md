# counterbalance

Gives participants randomized orders of conditions, so that position and the preceding condition
are both balanced.
