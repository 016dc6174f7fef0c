// The wording of a game in progress.
import ./evidence { Clue }
import ./facts { Fact }
import ./games { Game, Seat }
import ./grammar
import ./statements { Speaker }

pub const rules = """
  Five keepers guard five doors: Ash, Birch, Cedar, Dogwood and Elm. One door
  leads out. Each keeper lies (L) or tells the truth (T) on a secret cycle that
  repeats from day 1, and ran before it too. No two have the same cycle:
      LT  TL  LTT  TLT  TTL  TLL  LTL  LLT
  Each player has a private fact, about a different keeper, and four turns to
  ask a question. Everyone hears the answer, and then a day passes.
      ask KEEPER whether STATEMENT
      STATEMENT:  KEEPER [or KEEPER ...] leads out
                  KEEPER lies [WHEN]
                  KEEPER says [WHEN] STATEMENT      (up to four deep)
      WHEN:       today, yesterday, tomorrow, on day 5    (today if left out)
  "Says" means "would say, if asked". Every lying speaker flips the answer, so
  two lies cancel. Yesterday is always your yesterday. Initials will do:
      ask ash whether birch would say cedar said yesterday elm leads out
      ask a a says d says on day 4 b or e leads out
  Choose a door at any time. The first to choose the exit with enough evidence
  to be sure of it wins. A lucky guess doesn't count.
  Tip: route a question through the keeper and day of your fact, and only you
  can tell what the answer means. But the others will see what you lean on.
  In each round of a match, every player leads one game, and asks first in it.
  A deduction scores 1 point, plus 1 if it wins the game, plus 1 for each
  listener in the dark: one whose fact, with every answer before your choice,
  leaves more than one door open. The listeners are one with no fact, and the
  game's other players. Any who have left are judged as if they'd stayed.
  Anything else scores 0. The highest total wins the match.
  If you leave, you keep your total, and can join again between games, but
  `start` skips your lead if it comes up while you're away.
  Between games, anybody can type `finish` to end the match on its totals so
  far. Unless a player is away just then, the round has to be over first.
  """

pub fn refusal(reason: Str) -> Text { "! {reason}" }

fn yes_or_no(is_true: Bool) -> Str {
  if is_true { "yes" } else { "no" }
}

// Lists names as a sentence does: "ann, bob and cy".
pub fn listed(names: [Text]) -> Text {
  require names.size >= 2

  "{names[..names.size - 1].join(", ")} and {names[names.size - 1]}"
}

pub fn fact(known: Fact) -> Text {
  keeper = known.speaker.keeper.title
  what = match known.subject {
    :habit => if known.is_true { "lies" } else { "tells the truth" }
    :rumor(first, second) => "would say {yes_or_no(known.is_true)} if asked whether {first.title} or {second.title} leads out"
  }

  "On day {known.speaker.day}, {keeper} {what}."
}

pub fn opening(game: Game, turn_time: Duration) -> Text {
  "A new game begins. Order of turns: {game.names().join(", ")}.\n"
    + "Each turn has a limit of {turn_time}. Type `rules` for how to ask."
}

pub fn private_fact(game: Game, seat: Seat) -> Text { "Only you know: {fact(game.fact(seat))}" }

pub fn exchange(asker: Str, clue: Clue) -> Text {
  asked = clue.statement.speakers[0]
  question = grammar.wording(clue.statement.speakers[1..], clue.statement.topic)
  "Day {asked.day}: {asker} asks {asked.keeper.title} whether {question}.\n"
    + "  {asked.keeper.title} says {yes_or_no(clue.is_true).upper_ascii()}."
}

// Tells one player what the game is waiting for.
pub fn prompt(game: Game, seat: Seat) -> Text {
  asker = game.asker() else return "There are no more questions. It's the last chance to choose."
  if asker != seat {
    return "It's day {game.day()}, and {game.name(asker)}'s turn."
  }

  turns = game.turns_left(seat).with_noun("turn", "turns")
  "It's day {game.day()}, and your turn: ask, pass or choose. You have {turns} left."
}

// All of one player's evidence.
pub fn log(game: Game, seat: Seat) -> Text {
  var lines: List<Text> = [private_fact(game, seat)]
  for (asker, clue) in game.history() { lines.push(exchange(game.name(asker), clue)) }
  lines.push(prompt(game, seat))
  lines.join("\n")
}

test "each kind of fact has its wording" {
  habit = Fact { speaker: Speaker { keeper: :elm, day: 2 }, subject: :habit, is_true: true }
  rumor = Fact { ..habit, subject: :rumor(:ash, :cedar) }
  expect fact(habit) == "On day 2, Elm lies."
  expect fact(Fact { ..habit, is_true: false }) == "On day 2, Elm tells the truth."
  expect fact(rumor) == "On day 2, Elm would say yes if asked whether Ash or Cedar leads out."
  expect fact(Fact { ..rumor, is_true: false }).starts_with("On day 2, Elm would say no if")
}
