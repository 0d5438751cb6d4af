# The Road to Chaos

Draws the branching density picture of a repeated formula.
