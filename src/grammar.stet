// Reads a question that a player typed, and words one for everyone to hear.
//
//     QUESTION  = KEEPER [whether] STATEMENT
//     STATEMENT = KEEPER {or KEEPER} leads out
//               | KEEPER lies [WHEN]
//               | KEEPER says [WHEN] [that] STATEMENT
//     WHEN      = today | yesterday | tomorrow | on day NUMBER
import ./keepers { Keeper }
import ./statements { Speaker, Statement, Topic }

// How many times one question may use `says`. Any deeper, and listeners couldn't follow it.
pub const max_nesting = 4

const punctuation = ascii_set("?.,:\"")

pub data Question { keeper: Keeper, inner: Statement }

pub type Mistake = expected(what: Text) | too_deep

pub Mistake is Shown {
  fn text(self) -> Text {
    match self {
      :expected(what) => "I expected {what}. Type `rules` for the grammar."
      :too_deep => "A question can use `says` at most {max_nesting} times."
    }
  }
}

// A keeper's name or initial, in lower case.
pub fn parse_keeper(word: Str) -> Keeper? {
  for keeper in Keeper.all {
    if word == keeper.name or word == keeper.initial.lower_ascii() { return keeper }
  }

  none
}

// `text` is in lower case. At any depth, "yesterday" and "tomorrow" count from `today`.
pub fn parse_question(text: Str, today: Int) -> Question {
  var reader = Reader { words: Deque(), today }
  for part in text.split_in(punctuation) {
    for word in part.words() { reader.words.push_back(word) }
  }

  keeper = reader.keeper()
  _ = reader.accept(["whether", "if"])
  inner = reader.statement()
  if not reader.words.is_empty() { fail Mistake.expected("the question to end") }
  Question { keeper, inner }
}

type Reader { words: Deque<Text>, today: Int }

// Consumes the next word if it's one of these.
fn Reader.accept(edit self, choices: [Str]) -> Bool {
  is_next = @words.first() is some(word) and choices.has(word)
  if is_next { _ = @words.pop_front() }
  is_next
}

fn Reader.keeper(edit self) -> Keeper {
  if @words.pop_front() is some(word) and parse_keeper(word) is some(keeper) { return keeper }
  fail Mistake.expected("a keeper (Ash, Birch, Cedar, Dogwood or Elm)")
}

fn Reader.day(edit self) -> Int {
  if @accept(["yesterday"]) { return @today - 1 }
  if @accept(["tomorrow"]) { return @today + 1 }
  if @accept(["today"]) or not @accept(["on"]) { return @today }
  if @accept(["day"]) and @words.pop_front()?.to_int() is some(day) { return day }
  fail Mistake.expected("a day, as in `on day 3`")
}

fn Reader.statement(edit self) -> Statement {
  var speakers = List<Speaker>()
  loop {
    keeper = @keeper()
    _ = @accept(["would", "will"])
    if not @accept(["says", "said", "say"]) { return Statement { speakers, topic: @topic(keeper) } }
    if speakers.size == max_nesting { fail Mistake.too_deep }
    speakers.push(Speaker { keeper, day: @day() })
    _ = @accept(["that"])
  }
}

fn Reader.topic(edit self, keeper: Keeper) -> Topic {
  if @accept(["lies", "lied", "lie"]) { return :lies(keeper, @day()) }

  var doors: List<Keeper> = [keeper]
  while @accept(["or"]) { _ = doors.push_unique(@keeper()) }
  if @accept(["leads", "lead"]) and @accept(["out"]) { return :leads_out(doors) }
  fail Mistake.expected(
    if doors.size == 1 { "`says`, `lies` or `leads out`" } else { "`leads out`" }
  )
}

// Every day is given by its number, so the wording means the same whenever it's read.
pub fn wording(speakers: [Speaker], topic: Topic) -> Text {
  levels = speakers.map(speaker => "{speaker.keeper.title} would say on day {speaker.day} that ")
  levels.join("") + match topic {
    :leads_out(doors) => "{doors.map(door => door.title).join(" or ")} leads out"
    :lies(keeper, day) => "{keeper.title} lies on day {day}"
  }
}
