test "pointing introduces someone only while nobody is chosen" {
  var activity = Activity.idle
  activity.point_at(1)
  expect activity == :pointing(1)
  activity.choose(2)
  for person in [some(1), none] { activity.point_at(person) }

  expect activity == :chosen(2)
  activity.close_card()
  expect activity.person() is none
}

test "only someone who's chosen can be moved or renamed" {
  before = each(Activity.idle, Activity.pointing(1))
  var activity = copy before
  activity.begin_renaming()
  activity.begin_move()
  expect activity == before
}

test "a renaming lasts until someone else is chosen" {
  var activity = Activity.renaming(1)
  activity.choose(1)
  expect activity == :renaming(1)
  activity.choose(2)
  expect activity == :chosen(2)
}

test "a move outlasts its card, which then doesn't come back" {
  closes_card = each(false, true)
  var activity = each(Activity.chosen(1), Activity.renaming(1))
  activity.begin_move()
  if closes_card { activity.close_card() }
  activity.choose(2)
  expect activity is :moving(move) and move.person == 1
  activity.end_edit()
  expect activity == if closes_card { Activity.idle } else { :chosen(1) }
}
