// Proves that during a game, what a room tells one person (the viewer) doesn't depend on what's
// hidden from them. Nothing calls this code.
//
// Each function does the same thing to two rooms that differ only in what's hidden. It shows that
// the viewer reads the same in both, and that the rooms still look alike, so the next step is
// covered too. Add one for each new method of Room that returns text.
part of rooms

type Reply = told(List<Message>) | refused(Text)

// A match's totals, and who is late, may differ once the game is over, but not until then.
spec fn look_alike(one: Room, two: Room, viewer: Str) -> Bool {
  one.members == two.members and one.turn_time == two.turn_time and match (one.game, two.game) {
    (some(first), some(second)) => first.looks_like(second, viewer)
      and one.contest == two.contest
      and one.late_players == two.late_players
    (none, none) => true
    else => false
  }
}

// The same people get messages in the same order, and the viewer's have the same text.
spec fn read_alike(one: [Message], two: [Message], viewer: Str) -> Bool {
  one.size == two.size and every at in 0..one.size {
    one[at].to == two[at].to and (one[at].to != viewer or one[at].text == two[at].text)
  }
}

// A step that ends the game ends it in both rooms, and only that step may tell more.
spec fn tell_alike(one: Room, first: [Message], two: Room, second: [Message], viewer: Str) -> Bool {
  look_alike(one, two, viewer) and (one.game is none or read_alike(first, second, viewer))
}

proof fn same_in_public(one: Game, two: Game, viewer: Str) {
  require one.looks_like(two, viewer)
  claim one.names() == two.names() and one.history() == two.history()
  claim one.is_over() == two.is_over()
}

pub fn opening_tells_nothing(
  edit one: Room,
  edit two: Room,
  viewer: Str,
  first_game: Game,
  second_game: Game,
) -> ProofOnly<Bool> fails nothing {
  proved require look_alike(one, two, viewer), one.game is none
  proved require one.contest == two.contest, one.late_players == two.late_players
  proved require first_game.looks_like(second_game, viewer), not first_game.is_over()
  claim result

  proof same_in_public(first_game, second_game, viewer)
  spec count = one.members.size
  first = one.begin(first_game)
  second = two.begin(second_game)
  prove one.game == first_game and two.game == second_game
  prove look_alike(one, two, viewer)
  prove first.size == second.size
  prove every at in 0..first.size { first[at].to == second[at].to }

  // Each member is sent the opening, then their own fact, and then the first prompt.
  prove every at in 0..count { first[at].text == second[at].text }
  prove every at in count..2 * count { first[at].to != viewer or first[at].text == second[at].text }
  prove every at in 2 * count..first.size { first[at].text == second[at].text }
  proof_only(look_alike(one, two, viewer) and read_alike(first, second, viewer))
}

pub fn leaving_tells_nothing(
  edit one: Room,
  edit two: Room,
  viewer: Str,
  name: Str,
) -> ProofOnly<Bool> fails nothing {
  proved require look_alike(one, two, viewer)
  claim result

  // Both games wait for the same players, so they end together.
  proof if one.game is some(a) and two.game is some(b) { same_in_public(a, b, viewer) }
  first = one.leave(name)
  second = two.leave(name)
  prove (one.game is none) == (two.game is none)
  prove look_alike(one, two, viewer)
  prove one.game is none or first.size == second.size
  prove one.game is none or every at in 0..first.size { first[at].to == second[at].to }
  proof_only(tell_alike(one, first, two, second, viewer))
}

pub fn timeout_tells_nothing(edit one: Room, edit two: Room, viewer: Str) -> ProofOnly<Bool>
    fails nothing {
  proved require look_alike(one, two, viewer)
  claim result

  first = one.time_out()
  second = two.time_out()
  prove (one.game is none) == (two.game is none)
  prove look_alike(one, two, viewer)
  prove one.game is none or first.size == second.size
  prove one.game is none or every at in 0..first.size { first[at].to == second[at].to }
  proof_only(tell_alike(one, first, two, second, viewer))
}

spec fn reply_alike(one: Room, first: Reply, two: Room, second: Reply, viewer: Str) -> Bool {
  match (first, second) {
    (:told(these), :told(those)) => tell_alike(one, these, two, those, viewer)
    (:refused(this), :refused(that)) => this == that and look_alike(one, two, viewer)
    else => false
  }
}

fn reply_to_pass(edit room: Room, name: Str) -> Reply {
  :told(room.pass(name) catch refusal { return :refused("{refusal}") })
}

pub fn passing_tells_nothing(
  edit one: Room,
  edit two: Room,
  viewer: Str,
  name: Str,
) -> ProofOnly<Bool> fails nothing {
  proved require look_alike(one, two, viewer)
  claim result

  first = reply_to_pass(edit one, name)
  second = reply_to_pass(edit two, name)
  prove (one.game is none) == (two.game is none)
  prove look_alike(one, two, viewer)
  prove (first is :told(_)) == (second is :told(_))
  proof_only(reply_alike(one, first, two, second, viewer))
}

fn reply_to_choice(edit room: Room, name: Str, door: Keeper) -> Reply {
  :told(room.choose(name, door) catch refusal { return :refused("{refusal}") })
}

// A rival may choose a different door in each room.
pub fn choosing_tells_nothing(
  edit one: Room,
  edit two: Room,
  viewer: Str,
  name: Str,
  door: Keeper,
  other_door: Keeper,
) -> ProofOnly<Bool> fails nothing {
  proved require look_alike(one, two, viewer), name != viewer or door == other_door
  claim result

  spec is_late = one.is_late_to_choose(name)
  first = reply_to_choice(edit one, name, door)
  second = reply_to_choice(edit two, name, other_door)
  prove (first is :told(_)) == (second is :told(_))
  prove (one.game is none) == (two.game is none)
  prove if one.game is some(a) and two.game is some(b) {
    a.names() == b.names() and a.asker() == b.asker()
  }

  prove look_alike(one, two, viewer)
  prove if one.game is not none and first is :told(these) and second is :told(those) {
    these.size == those.size and every at in 0..these.size { these[at].to == those[at].to }
  }

  // Each member is told of the choice, and then perhaps prompted. A late one is just sent back.
  spec count = if is_late { 1 } else { one.members.size }
  prove if one.game is not none and first is :told(these) and second is :told(those) {
    every at in 0..count { these[at].to != viewer or these[at].text == those[at].text }
  }

  prove if one.game is some(a) and two.game is some(b) {
    every seat in 0..a.names().size { narration.prompt(a, seat) == narration.prompt(b, seat) }
  }

  prove if one.game is not none and first is :told(these) and second is :told(those) {
    every at in count..these.size { these[at].text == those[at].text }
  }

  prove if first is :refused(this) and second is :refused(that) { this == that }
  prove if first is :told(these) and second is :told(those) {
    tell_alike(one, these, two, those, viewer)
  }

  proof_only(reply_alike(one, first, two, second, viewer))
}

fn reply_to_question(edit room: Room, name: Str, words: Str) -> Reply {
  :told(room.ask(name, words) catch refusal { return :refused("{refusal}") })
}

pub fn asking_tells_only_the_answer(
  edit one: Room,
  edit two: Room,
  viewer: Str,
  name: Str,
  question: Text,
) -> ProofOnly<Bool> fails nothing {
  proved require look_alike(one, two, viewer)
  claim result

  first = reply_to_question(edit one, name, question)
  second = reply_to_question(edit two, name, question)
  prove (one.game is none) == (two.game is none)
  prove (first is :told(_)) == (second is :told(_))
  spec is_same_answer = one.game?.last_answer() == two.game?.last_answer()
  prove if is_same_answer { look_alike(one, two, viewer) }
  proof_only(
    if is_same_answer {
      reply_alike(one, first, two, second, viewer)
    } else {
      first is :told(_) and second is :told(_)
    }
  )
}

pub proof fn log_tells_nothing(one: Room, two: Room, viewer: Str) {
  require look_alike(one, two, viewer)
  claim if one.log(viewer) returns first and two.log(viewer) returns second { first == second }

  if one.game is some(first) and two.game is some(second) {
    if first.names().find(viewer) is some(seat) { logs_alike(first, second, seat) }
  }
}

pub proof fn score_tells_nothing(one: Room, two: Room, viewer: Str) {
  require look_alike(one, two, viewer), one.game is not none
  claim (one.contest is none) == (two.contest is none)
  claim if one.score() returns first and two.score() returns second { first == second }
}

fn reply_to_finish(edit room: Room, name: Str) -> Reply {
  :told(room.finish(name) catch refusal { return :refused("{refusal}") })
}

pub fn finishing_tells_nothing(
  edit one: Room,
  edit two: Room,
  viewer: Str,
  name: Str,
) -> ProofOnly<Bool> fails nothing {
  proved require look_alike(one, two, viewer), one.game is not none
  claim result

  first = reply_to_finish(edit one, name)
  second = reply_to_finish(edit two, name)
  proof_only(first is :refused(_) and reply_alike(one, first, two, second, viewer))
}

proof fn logs_alike(one: Game, two: Game, seat: Seat) {
  require seat < one.names().size, one.looks_like(two, one.name(seat))
  claim if narration.log(one, seat) returns first and narration.log(two, seat) returns second {
    first == second
  }
}
