// The private facts that players start with.
//
// Each fact lets its holder decode answers that pass through one keeper on one day. So the two
// kinds are worth about the same.
import random
import ./evidence { Clue, could_lead_out, fits }
import ./keepers { Arrangement, Keeper, keeper_count }
import ./statements { Speaker, Statement }

const days_with_facts = 6  // After six days, every cycle is back at its start.

// Either that the speaker lies, or that they'd say that one of two doors leads out.
pub type Subject = habit | rumor(first: Keeper, second: Keeper)

pub data Fact { speaker: Speaker, subject: Subject, is_true: Bool }

// What a fact's sentence tells its holder. This doesn't use `statement_about`, which dealing and
// judging share, so a slip there can't change what the claims mean.
pub spec fn is_true_of(fact: Fact, arrangement: Arrangement) -> Bool {
  is_lying = arrangement.lies(fact.speaker.keeper, fact.speaker.day)
  match fact.subject {
    :habit => fact.is_true == is_lying
    :rumor(first, second) => {
      one_leads_out = arrangement.exit == first or arrangement.exit == second
      fact.is_true == if is_lying { not one_leads_out } else { one_leads_out }
    }
  }
}

fn statement_about(speaker: Speaker, subject: Subject) -> Statement {
  match subject {
    :habit => Statement { speakers: [], topic: :lies(speaker.keeper, speaker.day) }
    :rumor(first, second) => Statement { speakers: [speaker], topic: :leads_out([first, second]) }
  }
}

pub fn Fact.clue(self) -> Clue {
  // A fact is judged to rule out just the arrangements of which it's false.
  claim every arrangement: Arrangement {
    fits(arrangement, [result]) == is_true_of(self, arrangement)
  }

  Clue { statement: statement_about(@speaker, @subject), is_true: @is_true }
}

// No fact gives away the exit by itself. In fact, it doesn't rule out any door.
pub proof fn leaves_every_door_open(fact: Fact, door: Keeper) {
  claim could_lead_out(door, [fact.clue()])

  // On any day, each keeper lies in just one of these two, so one of them fits.
  one = Arrangement { cycles: [:lt, :tl, :ltt, :tlt, :ttl], exit: door }
  opposite = Arrangement { cycles: [:tl, :lt, :tll, :ltl, :llt], exit: door }
  prove fits(one, [fact.clue()]) or fits(opposite, [fact.clue()])
}

// Returns a true fact for each player, each about a different keeper.
pub fn deal(arrangement: Arrangement, player_count: Size, edit rng: random.Rng) -> List<Fact> {
  require player_count <= keeper_count
  claim result.size == player_count
  claim every fact in result { fits(arrangement, [fact.clue()]) }
  claim every fact in result { is_true_of(fact, arrangement) }
  claim every i in 0..result.size, j in 0..i {
    result[i].speaker.keeper != result[j].speaker.keeper
  }

  draw_subjects(player_count, edit rng).map(((speaker, subject)) => Fact {
    speaker,
    subject,
    is_true: statement_about(speaker, subject).holds_in(arrangement),
  })
}

// Picks what each fact is about, without seeing the arrangement.
fn draw_subjects(player_count: Size, edit rng: random.Rng) -> List<(Speaker, Subject)> {
  require player_count <= keeper_count
  claim result.size == player_count
  claim every i in 0..result.size, j in 0..i { result[i].0.keeper != result[j].0.keeper }

  var order = copy Keeper.all[..]
  rng.shuffle(edit order)
  var drawn = List<(Speaker, Subject)>()
  for keeper in order[..player_count] {
    speaker = Speaker { keeper, day: rng.between(1, days_with_facts) }
    doors = rng.sample(Keeper.all, 2).sorted_by(door => Int(door))
    subject: Subject = if rng.chance(0.5) { :habit } else { :rumor(doors[0], doors[1]) }
    drawn.push((speaker, subject))
  }

  drawn
}

// The keeper, day and doors that a fact names are no hint, since the same draws name the same ones
// in any arrangement. Nothing calls this.
pub fn subjects_hint_at_nothing(
  one: Arrangement,
  two: Arrangement,
  player_count: Size,
  rng: random.Rng,
) -> ProofOnly<Bool> {
  proved require player_count <= keeper_count
  claim result

  var first_rng = copy rng, second_rng = copy rng
  first = deal(one, player_count, edit first_rng)
  second = deal(two, player_count, edit second_rng)
  proof_only(
    every seat in 0..player_count {
      first[seat].speaker == second[seat].speaker and first[seat].subject == second[seat].subject
    }
  )
}

test "a full table gets true facts that leave every door open" (
  arrangement: Arrangement,
  seed: u32,
) {
  var rng = random.new(seed)
  dealt = deal(arrangement, keeper_count, edit rng)
  expect Set.of(dealt.map(fact => fact.speaker.keeper)).size == keeper_count
  expect dealt.all(fact => fact.clue().statement.holds_in(arrangement) == fact.is_true)
  expect evidence.possible_exits([dealt[0].clue()])[1] == Keeper.all
}

test "both kinds of fact are dealt" {
  var rng = random.new(1)
  dealt = List.filled_by(20, _ => deal(keepers.random_arrangement(), 1, edit rng)[0])
  expect dealt.any(fact => fact.subject is :habit) and dealt.any(fact => fact.subject is :rumor(..))
}
