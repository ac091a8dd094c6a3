import ./helpers { key }

fn injector(faults: Faults) -> Injector { Injector.new(faults, [key(1), key(2)], random.new(1)) }

fn lengths(outages: [Outage]) -> (Duration?, Duration?) {
  ends = outages.map(outage => outage.end(0s))
  (ends.min(), ends.max())
}

test "each fault happens at its own rate" {
  var source = injector(Faults { crashes: 600, cuts: 1200, stray_writes: 2400 })
  var crashes = 0, cuts = 0, stray_writes = 0
  for _ in 0..60_000 {
    if source.crash() is not none { crashes += 1 }
    if source.cut() is not none { cuts += 1 }
    if source.stray_write() is not none { stray_writes += 1 }
  }

  expect 500 < crashes < 700 and 1050 < cuts < 1350 and 2200 < stray_writes < 2600
}

test "a fault whose rate is 0 never happens" {
  var source = injector(Faults {})
  for _ in 0..200_000 {
    expect source.crash() is none and source.cut() is none and source.stray_write() is none
  }
}

test "any node but the application crashes, for 20 to 200ms" {
  var source = injector(Faults { crashes: 60_000 })
  crashes = List.filled_by(3000, _ => source.crash() else panic("there's one each millisecond"))
  expect Set.of(crashes.map(crash => crash.node))
    == Set.of([Node.old_home, :new_home, :coordinator])
  expect lengths(crashes.map(crash => crash.lasts)) == (20ms, 200ms)
}

test "each of a home's links is cut in each direction, for 20 to 200ms" {
  var source = injector(Faults { cuts: 60_000 })
  cuts = List.filled_by(3000, _ => source.cut() else panic("there's one each millisecond"))
  expect cuts.all(
    cut => cut.from != cut.to and homes.any(home => home == cut.from or home == cut.to)
  )
  expect Set.of(cuts.map(cut => (cut.from, cut.to))).size == 10
  expect lengths(cuts.map(cut => cut.lasts)) == (20ms, 200ms)
}

test "a stray write may spoil or remove any row" {
  var source = injector(Faults { stray_writes: 60_000 })
  changes =
    List.filled_by(100, _ => source.stray_write() else panic("there's one each millisecond"))
  expect Set.of(changes.map(change => (change.key.id, change.row is none)))
    == Set.of([(1, false), (1, true), (2, false), (2, true)])
}

test "an outage for good outlasts any time limit" (start: Duration, time_limit: Duration) {
  expect Outage.for_good.end(start) >= time_limit
}
