const everyone: List<Text> = ["ann", "bob", "cy"]

fn scored(ann: Size, bob: Size, cy: Size) -> List<Score> {
  [
    Score { name: "cy", points: cy },
    Score { name: "ann", points: ann },
    Score { name: "bob", points: bob },
  ]
}

fn names(scores: [Score]) -> List<Text> { scores.map(score => score.name) }

test "in each round, every player leads once, and the others follow round the table" {
  rounds = each(1..=5)
  var contest = Match(everyone, rounds)
  for round in 1..=rounds {
    for order in ["ann bob cy", "bob cy ann", "cy ann bob"] {
      lead = contest.take_lead(everyone) else panic("the match ended early")
      expect lead.round == round and lead.order_of_turns(everyone).join(" ") == order
    }
  }

  expect contest.leads.is_empty()
}

test "only the next leads of those who are away are skipped, and they don't come back" {
  var contest = Match(everyone, 2)
  expect contest.take_lead(["ann"]) == Lead { round: 1, leader: "ann" }
  expect contest.take_lead(["ann", "bob"]) == Lead { round: 1, leader: "bob" }
  expect contest.take_lead(["bob"]) == Lead { round: 2, leader: "bob" }
  expect contest.leads == [Lead { round: 2, leader: "cy" }]
  expect contest.take_lead(["ann", "bob"]) is none
  expect contest.take_lead(everyone) is none
}

test "points go to the player who earned them, whatever the order of turns and whoever played" {
  var contest = Match(everyone, 2)
  contest = contest.plus(scored(ann: 5, bob: 1, cy: 0))
  contest = contest.plus([Score { name: "cy", points: 3 }, Score { name: "ann", points: 2 }])
  expect contest.totals.map(total => total.points) == [7, 1, 3]
  expect names(contest.ranking()) == ["ann", "cy", "bob"]
  expect names(contest.champions()) == ["ann"]
}

test "ties go in the match's order and share the match, unless nobody has scored" {
  var contest = Match(["cy", "bob", "ann"], 1)
  expect contest.champions().is_empty()
  contest = contest.plus(scored(ann: 2, bob: 2, cy: 1))
  expect names(contest.ranking()) == ["bob", "ann", "cy"]
  expect names(contest.champions()) == ["bob", "ann"]
}

test "a match can be cut short between rounds, or at any point while somebody is away" {
  players = List.filled_by(each(1..=5), place => "p{place}")
  var contest = Match(players, each(1..=5)), led = 0
  while contest.take_lead(players) is not none {
    led += 1
    expect contest.can_be_cut_short(players) == (led % players.size == 0)
    for away in players {
      expect contest.can_be_cut_short(players.filter(name => name != away))
    }
  }
}
