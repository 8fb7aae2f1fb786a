// What a walker means to do, and how they feel about it. Riders never see any of this.
import ./vector { Vector }

// `party_limit` is the largest party that someone can lead, counting themselves.
pub table Temper | is_calm: Bool | pace: F64 | party_limit: Int {
  calm           | true          | 1.05      | 3
  elder          | true          | 0.8       | 5
  freezer        | false         | 1.05      | 1
  bolter         | false         | 1.05      | 1
}

// A follower's `place` is how far along the street they walk from their leader.
pub type Plan = wait(spot: Vector) | cross(route: List<Vector>) | follow(leader: Int, place: F64)

// Every mood but `steady` passes after its ticks, and scales a walker's pace until then.
pub table Mood | ticks: Int | haste: F64 | is_panic: Bool {
  steady       | 0          | 1.0        | false
  listening    | 24         | 0.0        | false
  frozen       | 60         | 0.0        | true
  bolting      | 27         | 3.0        | true
}

// A nervous walker panics when `fear` reaches 1. `has_yet_to_listen` is true if they've been
// corrected during that panic.
pub type Mind {
  pub readonly temper: Temper,
  pub readonly plan: Plan,
  pub readonly mood: Mood = :steady,
  pub readonly fear: F64 = 0.0,
  ticks_in_mood: Int = 0,
  has_yet_to_listen: Bool = false,
}
  // Nobody who's calm, or who has someone's hand to hold, ever freezes or bolts.
  claim if @mood is :frozen | :bolting { not @temper.is_calm and @plan is not :follow(_, _) }
  claim @mood == :steady or @plan is :cross(_)
  claim if @has_yet_to_listen { @mood.is_panic }
  claim if @mood == :listening { 0 <= @ticks_in_mood < 24 }

// How many more ticks this walker has to spend listening to a correction.
pub spec fn listening_left(mind: Mind) -> Int {
  if mind.mood == :listening {
    24 - mind.ticks_in_mood
  } else if mind.has_yet_to_listen {
    24
  } else {
    0
  }
}

pub fn Mind.new(temper: Temper, spot: Vector) -> Mind { Mind { temper, plan: :wait(spot) } }

fn Mind.set_mood(edit self, mood: Mood) {
  proved require mood == :steady or @plan is :cross(_)
  proved require not (mood.is_panic and @temper.is_calm)

  @mood = mood
  @ticks_in_mood = 0
  @has_yet_to_listen = false
}

pub fn Mind.follow(edit self, leader: Int, place: F64) {
  @set_mood(:steady)
  @plan = :follow(leader, place)
}

// Someone who's already on their way stops to hear the new route. That stop, which riders can see,
// is how a correction surprises them. It doesn't cut a panic short, but comes after it.
pub fn Mind.cross(edit self, take route: List<Vector>) {
  if @mood.is_panic {
    @has_yet_to_listen = true
  } else if @plan is :cross(_) {
    @set_mood(:listening)
  }

  @plan = :cross(route)
}

// Over one tick the plan stays the same, and a correction is worked off only by listening to it.
pub spec fn keeps_to_the_plan(before: Mind, after: Mind) -> Bool {
  listened = if before.mood == :listening { 1 } else { 0 }
  identical(after.plan, before.plan) and listening_left(after) == listening_left(before) - listened
}

// Lets one tick pass, with this much to be afraid of.
pub fn Mind.feel(edit self, fright: F64) {
  claim keeps_to_the_plan(old self, self)

  // Someone nervous who's crossing alone does panic, each in their own way.
  claim if old @mood == :steady and @plan is :cross(_) and old @fear + fright >= 1.0 {
    (@mood == :frozen) == (@temper == :freezer) and (@mood == :bolting) == (@temper == :bolter)
  }

  if @mood != :steady {
    if @ticks_in_mood + 1 < @mood.ticks {
      @ticks_in_mood += 1
    } else {
      @set_mood(if @has_yet_to_listen { :listening } else { :steady })
    }

    return
  }

  if @temper.is_calm or @plan is not :cross(_) { return }
  @fear += fright
  if @fear >= 1.0 {
    @fear = 0.0
    @set_mood(if @temper == :freezer { :frozen } else { :bolting })
  }
}
