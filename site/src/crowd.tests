import ./helpers { drop_at, scroll_of }

test "someone who was alone turns round when a relative stands up behind them" {
  people = scroll_of([drop_at(300, 400, 50), drop_at(250, 430, 50)]).people
  var village = Village()
  village.catch_up(people[..1])
  var crowd = Crowd(village)
  expect crowd.actors.map(actor => actor.turn) == [1.0]
  village.catch_up(people)
  for _ in 0..20 { crowd.advance(village, 0.1) }

  expect crowd.actors.map(actor => actor.turn) == [-1.0, 1.0]
}
