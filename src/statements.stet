// What can be asked about, and whether it's so in a given arrangement.
import ./keepers { Arrangement, Keeper }

// One level of nesting: "this keeper would say, on this day, that …".
pub data Speaker { keeper: Keeper, day: Int }

// What the innermost speaker is talking about.
pub type Topic = leads_out(doors: List<Keeper>) | lies(keeper: Keeper, day: Int)

// The outermost speaker comes first. A question is a statement whose first speaker is the keeper
// who's asked, on the day of asking, and the answer is whether that statement holds.
pub data Statement { speakers: List<Speaker>, topic: Topic }

// The rule, a level at a time: a keeper passes on the truth of what's inside, or on a lying day its
// opposite.
pub spec fn is_so(arrangement: Arrangement, speakers: [Speaker], topic: Topic) -> Bool {
  outer = speakers.first() else return match topic {
    :leads_out(doors) => any door in doors { door == arrangement.exit }
    :lies(keeper, day) => arrangement.lies(keeper, day)
  }

  inner = is_so(arrangement, speakers[1..], topic)
  if arrangement.lies(outer.keeper, outer.day) { not inner } else { inner }
}

pub fn Statement.holds_in(self, arrangement: Arrangement) -> Bool {
  claim result == is_so(arrangement, @speakers, @topic)

  var holds = match @topic {
    :leads_out(doors) => doors.has(arrangement.exit)
    :lies(keeper, day) => arrangement.lies(keeper, day)
  }

  for at, speaker in reverse @speakers {
    invariant holds == is_so(arrangement, @speakers[at..], @topic)

    holds = holds != arrangement.lies(speaker.keeper, speaker.day)
  }

  holds
}

// The old riddle's trick never misleads: a keeper who's asked what they themselves would say gives
// the truth, even on a lying day.
pub proof fn a_lie_about_a_lie_is_true(
  arrangement: Arrangement,
  speaker: Speaker,
  inner: Statement,
) {
  claim is_so(arrangement, [speaker, speaker] + inner.speakers, inner.topic)
    == inner.holds_in(arrangement)
}

// Cycles don't drift: six days later, every keeper says the same again.
pub proof fn answers_repeat(
  arrangement: Arrangement,
  now: Speaker,
  later: Speaker,
  inner: Statement,
) {
  require later.keeper == now.keeper, later.day == now.day + 6
  claim is_so(arrangement, [later] + inner.speakers, inner.topic)
    == is_so(arrangement, [now] + inner.speakers, inner.topic)
}
