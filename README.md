# idle

A library that advances a game's production chains through weeks of absence, for a server in Go.
