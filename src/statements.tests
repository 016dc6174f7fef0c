import ./samples

fn answer(speakers: [(Keeper, Int)], take topic: Topic) -> Bool {
  nesting = speakers.map(((keeper, day)) => Speaker { keeper, day })
  Statement { speakers: nesting, topic }.holds_in(samples.secret)
}

test "a keeper's answer depends on the day" {
  expect not answer([(:ash, 1)], :leads_out([:elm]))
  expect answer([(:ash, 2)], :leads_out([:elm]))
  expect answer([(:ash, 2)], :leads_out([:birch, :elm]))
  expect not answer([(:ash, 2)], :leads_out([:birch, :cedar]))
  expect answer([(:ash, 2)], :lies(:cedar, 4))
}

test "asking about the other doorkeeper gives a lie, whichever of the two is the liar" {
  day = each(1, 2)
  expect not answer([(:ash, day), (:birch, day)], :leads_out([:elm]))
  expect answer([(:birch, day), (:ash, day)], :leads_out([:cedar]))
}

test "each level of nesting has its own day" {
  // On day 2 Ash is truthful and Birch lies. Cedar lied on day 1, but not on day 2.
  expect answer([(:ash, 2), (:birch, 2), (:cedar, 1)], :leads_out([:elm]))
  expect not answer([(:ash, 2), (:birch, 2), (:cedar, 2)], :leads_out([:elm]))
}

test "no keeper ever admits to lying today" (arrangement: Arrangement, speaker: Speaker) {
  confession = Statement { speakers: [speaker], topic: :lies(speaker.keeper, speaker.day) }
  expect not confession.holds_in(arrangement)
}
