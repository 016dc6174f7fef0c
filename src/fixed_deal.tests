// One game's secrets and facts, for the tests that need to know the points in advance.
import random
import ./facts
import ./keepers { Arrangement }
import ./narration

pub const secret = Arrangement { cycles: [:tl, :lt, :ttl, :ltt, :tlt], exit: :elm }

// These are in the order of turns. A smaller table is dealt just the first of them.
pub const wordings: List<Text> = [
  "On day 3, Cedar lies.",
  "On day 1, Birch lies.",
  "On day 2, Dogwood tells the truth.",
]

// The dealer gives out those facts from this seed. If a change to dealing ends that, the test below
// fails, and shows the seed to put here.
pub const seed = 18159

fn dealt_from(candidate: Int, player_count: Size) -> List<Text> {
  var rng = random.new(u64(candidate))
  facts.deal(secret, player_count, edit rng).map(fact => narration.fact(fact))
}

// About one seed in 100,000 will do.
fn find_seed() -> Int {
  var candidate = 0
  while dealt_from(candidate, wordings.size) != wordings { candidate += 1 }
  candidate
}

test "the fixed seed is the first that deals the fixed facts, at a table of up to three" {
  expect find_seed() == seed
  for count in 1..=3 { expect dealt_from(seed, count) == wordings[..count] }
}
