import ./autoplay { obvious_stroke }
import ./rider { Flow }
import ./round { Round }

// What a round's buses did, by its ticks. `slowed` has the first tick of each slow spell.
type Watch {
  round: Round = Round.on(:tuesday),
  slowed: List<Int> = [],
  honks: List<Int> = [],
  warnings_ended: List<Int> = [],
}

fn Watch.is_bus_slow(self) -> Bool {
  @round.street.traffic.riders.any(rider => rider.vehicle == :bus and rider.speed < 4.0)
}

fn Watch.run_to(edit self, seconds: Int) {
  while @round.ticks < seconds * 30 {
    (was_slow, warned) = (@is_bus_slow(), Flow.all.filter(flow => @round.warns_of_bus(flow)))
    @round.tick()
    tick = @round.ticks
    if @is_bus_slow() and not was_slow { @slowed.push(tick) }
    if @round.street.honks.any(honk => honk.rider.vehicle == :bus) { @honks.push(tick) }
    if warned.any(flow => not @round.warns_of_bus(flow)) { @warnings_ended.push(tick) }
  }
}

fn Watch.points(self, id: Int) -> Int { @round.street.walkers[id].points() }

// Tuesday just before its second bus, after one walker was sent straight across.
fn after_sending(id: Int, seconds: Int) -> Watch {
  var watch = Watch {}
  watch.run_to(seconds)
  watch.round.send(id, [])
  watch.run_to(51)
  watch
}

test "the westbound bus slows early for an elder, never honks, and goes on" {
  watch = after_sending(7, 29)
  expect watch.slowed.first() is some(tick) and tick < 1004 - 30
  expect watch.honks.is_empty() and watch.points(7) >= 10
  expect watch.warnings_ended is [tick] and tick < 45 * 30
}

test "the eastbound bus lets an elder's whole party pass" {
  var watch = Watch {}
  watch.run_to(20)
  for guest in [1, 6, 10] { watch.round.join(guest, 8) }
  watch.run_to(53)
  watch.round.send(8, [])
  while watch.round.warns_of_bus(:east) {
    watch.run_to(watch.round.ticks / 30 + 1)
    bus = watch.round.street.traffic.bus_to_watch(:east) else continue
    party = [1, 6, 8, 10].map(id => watch.round.street.walkers[id].position())
    expect party.all(at => at.x > bus.body().right or at.y < bus.body().top)
  }

  watch.run_to(75)
  expect watch.honks.is_empty() and [1, 6, 8, 10].all(id => watch.points(id) >= 20)
}

test "the bus gives way in the far lane to an elder on a slant, who still reaches their stall" {
  var watch = Watch {}
  watch.run_to(24)
  watch.round.send(3, obvious_stroke(watch.round.street.walkers, 3))
  watch.run_to(50)
  expect watch.slowed.first() is some(tick) and tick < 1048 - 30
  expect watch.honks.is_empty() and watch.round.street.walkers[3].award?.ran_errand == true
}

test "the bus still bears down on someone in green, and honks" {
  watch = after_sending(2, 31)
  expect watch.slowed.first() == 1061 and watch.honks.first() == 1061 and watch.points(2) == 10
}

test "the bus doesn't slow for an elder who'll be well clear, or who'll get there after it" {
  watch = after_sending(7, each(22, 34))
  expect watch.slowed.is_empty() and watch.warnings_ended == [1097] and watch.points(7) == 20
}

test "no bus slows for elders who wait on the curbs" {
  var watch = Watch {}
  watch.run_to(90)
  expect watch.round.street.walkers.count(walker => walker.mind.temper == :elder) == 3
  expect watch.slowed.is_empty() and watch.warnings_ended == [1097, 1901, 2662]
}
