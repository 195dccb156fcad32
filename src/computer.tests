import ./calls { Fare }
import ./helpers { calling }

fn glance_of(crowd: [Stop], voice: Voice = 20, bound_for: Stop? = none) -> Glance {
  Glance { voice, bound_for, waiting: Stop.all.map(stop => crowd.count(one => one == stop)) }
}

test "each style has its fare and its loudness" {
  expect Style.cheap.decide(glance_of([:mukono])) == calling(:mukono, 4, 4)
  expect Style.steady.decide(glance_of([:nateete])) == calling(:nateete, 4, 5)
  expect Style.loud.decide(glance_of([:kibuye])) == calling(:kibuye, 3, 7)
}

test "a hoarse conductor calls with all the voice it has, and rests with less than 4" {
  expect Style.loud.decide(glance_of([:kibuye], voice: 6)) == calling(:kibuye, 3, 6)
  expect Style.steady.decide(glance_of([:kibuye], voice: 4)) == calling(:kibuye, 3, 4)
  expect each(Style.all).decide(glance_of([:kibuye], voice: each(0..4))) == :rest
}

test "a route counts those who wait for any of its stops" {
  expect glance_of([:kibuye, :kibuye, :nakawa, :kireka, :mukono]).busiest_route() == :mukono
}

test "a tie goes to the destination that's listed first, even with nobody waiting" {
  expect glance_of([:entebbe, :ntinda]).busiest_route() == :ntinda
  expect glance_of([:kibuye, :mukono]).busiest_route() == :mukono
  expect glance_of([:kajjansi]).busiest_route() == :kajjansi
  expect glance_of([]).busiest_route() == :nakawa
}

test "a conductor keeps its destination just if it has riders" {
  (fare, destination) = each<(Fare, Stop)>((1, :nakawa), (9, :ntinda))
  var game = Game.new(3, 15, 7)
  expect game.submit(0, calling(:nakawa, fare, 5)) is none
  _ = game.play_round()
  expect game.buses[0].sign == :nakawa and game.buses[0].riders.is_empty() == (fare == 9)
  expect choose_move(:steady, game, 0) is :call(made) and made.destination == destination
}
