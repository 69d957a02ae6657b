// Advances a game's production chains through a player's absence.
