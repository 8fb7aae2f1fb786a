// The week's goals, the stars that they earn, and the days that those open.
import json { Json }
import ./day { Day }
import ./round { Round }

pub table Goal | label: Str {
  across       | "Across"
  quietly      | "Quietly"
  score        | "Score"
}

// A figure for each goal.
pub data Tally { across: Int, quietly: Int, score: Int }

pub fn Tally.at(self, goal: Goal) -> Int {
  match goal {
    :across => @across
    :quietly => @quietly
    :score => @score
  }
}

pub table goals_of(day: Day) -> Tally {
  :monday    => Tally { across: 20, quietly: 15, score: 500 }
  :tuesday   => Tally { across: 30, quietly: 22, score: 700 }
  :wednesday => Tally { across: 42, quietly: 26, score: 880 }
  :thursday  => Tally { across: 46, quietly: 26, score: 900 }
  :friday    => Tally { across: 50, quietly: 22, score: 850 }
}

pub fn tally_of(round: Round) -> Tally {
  spec walkers = round.street.walkers
  claim result.across == walkers.count(walker => walker.award is not none)
  claim result.quietly == walkers.count(walker => walker.award?.is_quiet == true)
  claim result.score == walkers.sum(walker => walker.points())

  Tally {
    across: round.street.walkers.count(walker => walker.award is not none),
    quietly: round.street.walkers.count(walker => walker.award?.is_quiet == true),
    score: round.street.score(),
  }
}

// How a day's round ended. Other files can get one only from `outcome_of`.
pub type Outcome { pub readonly day: Day, pub readonly tally: Tally }

pub fn outcome_of(round: Round) -> Outcome? {
  claim (result is not none) == (round.day is not none and round.is_over())
  claim if result is some(outcome) {
    round.day == outcome.day and outcome.tally == tally_of(round)
  }

  day = try round.day
  if round.is_over() { Outcome { day, tally: tally_of(round) } } else { none }
}

pub fn Outcome.meets(self, goal: Goal) -> Bool { @tally.at(goal) >= goals_of(@day).at(goal) }

data Star { day: Day, goal: Goal }

pub type Stars { earned: List<Star> = [] }
  // A star is never lost.
  claim every method {
    every star in old @earned { @earned.has(star) }
  }

Goal is Json
Star is Json
pub Stars is Json

pub fn Stars.new() -> Stars {
  claim every day: Day { result.count(day) == 0 }

  Stars {}
}

pub fn Stars.has(self, day: Day, goal: Goal) -> Bool { @earned.has(Star { day, goal }) }
pub fn Stars.count(self, day: Day) -> Int { Goal.all.count(goal => @has(day, goal)) }

// Returns the goals whose stars are new.
pub fn Stars.earn(edit self, outcome: Outcome) -> List<Goal> {
  claim every day: Day {
    every goal: Goal {
      @has(day, goal)
        == ((old self).has(day, goal)
          or (day == outcome.day and outcome.tally.at(goal) >= goals_of(day).at(goal)))
    }
  }

  claim every goal: Goal {
    result.has(goal) == (@has(outcome.day, goal) and not (old self).has(outcome.day, goal))
  }

  // Playing badly can't lock anyone out of a day.
  claim every day: Day {
    if (old self).is_open(day) { @is_open(day) }
  }

  fresh = Goal.all.filter(goal => outcome.meets(goal) and not @has(outcome.day, goal))
  for goal in fresh { @earned.push(Star { day: outcome.day, goal }) }
  fresh
}

pub const stars_to_pass = 2

fn Stars.has_passed(self, day: Day) -> Bool { @count(day) >= stars_to_pass }

pub fn Stars.is_open(self, day: Day) -> Bool {
  claim result == match day {
    :monday => true
    :tuesday => @count(:monday) >= 2
    :wednesday => @count(:tuesday) >= 2
    :thursday => @count(:wednesday) >= 2
    :friday => @count(:thursday) >= 2
  }

  before = day.before() else return true
  @has_passed(before)
}

pub fn Stars.latest_open_day(self) -> Day {
  claim @is_open(result) and every day: Day {
    if @is_open(day) { Int(day) <= Int(result) }
  }

  Day.all.last_where(day => @is_open(day)) else panic("Monday is always open")
}

pub fn Stars.has_finished_the_week(self) -> Bool { @has_passed(:friday) }
