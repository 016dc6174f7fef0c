import ./games

// A fact and every answer of the longest game.
expect 1 + games.max_players * games.turns_per_player <= max_clues
