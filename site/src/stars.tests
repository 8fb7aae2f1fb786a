import ./autoplay
import ./party { is_waiting }

fn ended(day: Day, across: Int, quietly: Int, score: Int) -> Outcome {
  Outcome { day, tally: Tally { across, quietly, score } }
}

fn open_days(stars: Stars) -> List<Day> { Day.all.filter(day => stars.is_open(day)) }

type Play = idle | plain | everyone_alone

fn played(take round: Round, play: Play) -> Outcome? {
  while not round.is_over() {
    expect outcome_of(round) is none
    match play {
      :idle => {}
      :plain => autoplay.play(edit round)
      :everyone_alone => for id in 0..round.street.walkers.size {
        if is_waiting(round.street.walkers, id) { round.send(id, []) }
      }
    }

    round.tick()
  }

  outcome_of(round)
}

fn outcome_on(day: Day, play: Play) -> Outcome {
  played(Round.on(day), play) else panic("a day's round has an outcome")
}

test "plain play earns Monday's three stars and opens Tuesday, and a worse round loses nothing" {
  var stars = Stars()
  expect stars.earn(outcome_on(:monday, :idle)).is_empty() and open_days(stars) == [:monday]

  outcome = outcome_on(:monday, :plain)
  expect outcome == ended(:monday, 28, 25, 590) and stars.earn(outcome) == Goal.all
  expect open_days(stars) == [:monday, :tuesday] and stars.latest_open_day() == :tuesday
  expect stars.earn(outcome_on(:monday, :idle)).is_empty() and stars.count(:monday) == 3
}

test "on Tuesday, sending everyone alone earns one star, and plain play the other two" {
  var stars = Stars()
  (careless, plain) = (outcome_on(:tuesday, :everyone_alone), outcome_on(:tuesday, :plain))
  expect careless == ended(:tuesday, 44, 14, 585) and plain == ended(:tuesday, 41, 35, 825)
  expect stars.earn(careless) == [:across] and not stars.is_open(:wednesday)
  expect stars.earn(plain) == [:quietly, :score] and stars.is_open(:wednesday)
}

test "stars from different rounds add up, and two open the next day" {
  var stars = Stars()
  expect stars.earn(ended(:wednesday, 42, 25, 800)) == [:across] and not stars.is_open(:thursday)
  expect stars.earn(ended(:wednesday, 41, 26, 790)) == [:quietly] and stars.is_open(:thursday)
  expect stars.count(:wednesday) == 2 and not stars.is_open(:friday)
}

test "each goal is met at its own figure, and missed by one less" {
  (day, across, quietly, score) = each(
    (Day.monday, 20, 15, 500),
    (Day.tuesday, 30, 22, 700),
    (Day.wednesday, 42, 26, 880),
    (Day.thursday, 46, 26, 900),
    (Day.friday, 50, 22, 850),
  )
  var stars = Stars()
  expect stars.earn(ended(day, across - 1, quietly - 1, score - 1)).is_empty()
  expect stars.earn(ended(day, 0, 0, score)) == [:score] and not stars.has_finished_the_week()
  expect stars.earn(ended(day, 0, quietly, 0)) == [:quietly]
  expect stars.has_finished_the_week() == (day == :friday)
  expect stars.earn(ended(day, across, quietly, score)) == [:across]
  expect Day.all.sum(other => stars.count(other)) == 3
}

test "a free evening has no outcome to earn a star with, even with a day's dice" {
  expect played(Round(13), :plain) is none
}

test "a star that's saved twice counts once" {
  star = `{"day":"monday","goal":"score"}`
  stars = json.decode<Stars>("\{\"earned\":[{star},{star}]}")
  expect stars.count(:monday) == 1 and not stars.is_open(:tuesday)
}
