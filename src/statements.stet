// What can be asked about, and whether it's so in a given arrangement.
import ./keepers { Arrangement, Cycle, Keeper }

// One level of nesting: "this keeper would say, on this day, that …".
pub data Speaker { keeper: Keeper, day: Int }

// What the innermost speaker is talking about.
pub type Topic = leads_out(doors: List<Keeper>) | lies(keeper: Keeper, day: Int)

// The outermost speaker comes first. A question is a statement whose first speaker is the keeper
// who's asked, on the day of asking, and the answer is whether that statement holds.
pub data Statement { speakers: List<Speaker>, topic: Topic }

// The rule, a level at a time: a keeper passes on the truth of what's inside, or on a lying day its
// opposite.
pub spec fn is_so(arrangement: Arrangement, speakers: [Speaker], topic: Topic) -> Bool {
  outer = speakers.first() else return match topic {
    :leads_out(doors) => any door in doors { door == arrangement.exit }
    :lies(keeper, day) => arrangement.lies(keeper, day)
  }

  inner = is_so(arrangement, speakers[1..], topic)
  if arrangement.lies(outer.keeper, outer.day) { not inner } else { inner }
}

pub fn Statement.holds_in(self, arrangement: Arrangement) -> Bool {
  claim result == is_so(arrangement, @speakers, @topic)

  var holds = match @topic {
    :leads_out(doors) => doors.has(arrangement.exit)
    :lies(keeper, day) => arrangement.lies(keeper, day)
  }

  for at, speaker in reverse @speakers {
    invariant holds == is_so(arrangement, @speakers[at..], @topic)

    holds = holds != arrangement.lies(speaker.keeper, speaker.day)
  }

  holds
}

// Whether the statement would hold if this door led out and nobody ever lied.
pub fn Statement.names(self, door: Keeper) -> Bool {
  @topic is :leads_out(doors) and doors.has(door)
}

// Whether the keeper, if they have this cycle, flips the statement an odd number of times.
pub fn Statement.is_flipped_by(self, keeper: Keeper, cycle: Cycle) -> Bool {
  claim result == flips(keeper, cycle, @speakers, @topic)

  var is_flipped = @topic is :lies(liar, day) and liar == keeper and cycle.lies_on(day)
  for speaker in reverse @speakers {
    if speaker.keeper == keeper and cycle.lies_on(speaker.day) { is_flipped = not is_flipped }
  }

  is_flipped
}

pub spec fn flips(keeper: Keeper, cycle: Cycle, speakers: [Speaker], topic: Topic) -> Bool {
  outer =
    speakers.first() else return topic is :lies(liar, day) and liar == keeper and cycle.lies_on(day)
  flips(keeper, cycle, speakers[1..], topic)
    != (outer.keeper == keeper and cycle.lies_on(outer.day))
}

// The order of the lies doesn't matter, so they can be counted a keeper at a time.
pub proof fn flips_add_up(arrangement: Arrangement, speakers: [Speaker], topic: Topic) {
  claim {
    [a, b, c, d, e] = arrangement.cycles
    is_named = topic is :leads_out(doors) and doors.has(arrangement.exit)
    is_so(arrangement, speakers, topic)
      == (((((is_named != flips(:ash, a, speakers, topic)) != flips(:birch, b, speakers, topic))
            != flips(:cedar, c, speakers, topic))
          != flips(:dogwood, d, speakers, topic))
        != flips(:elm, e, speakers, topic))
  }

  if not speakers.is_empty() { flips_add_up(arrangement, speakers[1..], topic) }
}

// The old riddle's trick never misleads: a keeper who's asked what they themselves would say gives
// the truth, even on a lying day.
pub proof fn a_lie_about_a_lie_is_true(
  arrangement: Arrangement,
  speaker: Speaker,
  inner: Statement,
) {
  claim is_so(arrangement, [speaker, speaker] + inner.speakers, inner.topic)
    == inner.holds_in(arrangement)
}

// Cycles don't drift: six days later, every keeper says the same again.
pub proof fn answers_repeat(
  arrangement: Arrangement,
  now: Speaker,
  later: Speaker,
  inner: Statement,
) {
  require later.keeper == now.keeper, later.day == now.day + 6
  claim is_so(arrangement, [later] + inner.speakers, inner.topic)
    == is_so(arrangement, [now] + inner.speakers, inner.topic)
}
