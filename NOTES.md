# Notes

## Open questions about the spec

- **Does "name the face at any turn" include a rival's turn?** Here it does, since the game is a race. The first right name to reach the server wins.
- **What does a wrong name cost?** Here it puts the player out of the round. Otherwise they could just try every name.
- **Does a smear take back what a tile showed?** Here it doesn't. The tile is hidden again, but it "has been shown", so the faces that it crossed off stay crossed off.

## What must always hold

1. The true face is on my shortlist exactly once, and any two of my faces differ in some tile.
2. Every uncovered tile is the true portrait's tile.
3. A face of mine is crossed off when a tile that has been shown contradicts it, and only then. So the true face never is.
4. Until the round is over, I learn nothing of the hidden tiles or of a rival's shortlist.
5. I win if I'm the first to name the true face, and in no other way.
6. Nobody wipes out of turn, and a refused move changes nothing.
7. The review counts exactly the faces that each wipe crossed off for each player.
