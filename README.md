# Ask the Other Doorkeeper

A deduction contest, served over TCP to players with a plain line-by-line client.
