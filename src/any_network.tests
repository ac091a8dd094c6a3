import ./helpers { SmallEdit, SmallId, Word, edits_from, put, put_or_delete }
import ./leader { PauseLimits }
import ./messages { home_for }
import ./model { Model }

type Transition =
  | exchange(Home)  // The home ticks, and every message that follows from that arrives.
  | tick(Home)
  | deliver(age: u8)  // Any earlier message arrives, perhaps not for the first time.
  | write(SmallEdit)
  | leave
  | restart(Home)
  | stray_write(Home, SmallId, Word?)

type Rig { pair: Pair, model: Model, edits_done: Size = 0, now: Duration = 0s }

fn Rig.new() -> Rig {
  rows = Tables.of([put(1, "a"), put(2, "b"), put(3, "c")])
  settings = Settings { chunk_size: 2, replay_size: 1, limits: PauseLimits { max_backlog: 2 } }
  Rig { pair: Pair.new(rows, settings), model: Model.of(rows) }
}

fn Rig.term(self) -> Term { max(@pair.old_home.term, @pair.new_home.term) }

fn Rig.owner(self) -> read Database {
  if home_for(@term()) is :old_home { @pair.old_home } else { @pair.new_home }
}

fn Rig.advance(edit self, transition: Transition) {
  @now += 10ms
  term = @term()
  match transition {
    :exchange(home) => {
      var next = @pair.sent.size
      @pair.tick(home, @now)
      while next < @pair.sent.size {
        @pair.deliver(next, @now)
        next += 1
      }
    }
    :tick(home) => @pair.tick(home, @now)
    :deliver(age) => if age < @pair.sent.size { @pair.deliver(@pair.sent.size - 1 - age, @now) }
    :write(small) => {
      is_accepted = @owner().accepts_writes()
      @pair.ask(home_for(term), term, :edits(edits_from(@edits_done, [small.full()])), @now)
      if is_accepted {
        @model.apply(small.full())
        @edits_done += 1
      }
    }
    :leave => @pair.ask(home_for(term), term, :leave, @now)
    :restart(home) => @pair.restart(home, @now)
    :stray_write(home, id, word) => @pair.stray_write(home, put_or_delete(id, word))
  }

  for database in [@pair.old_home, @pair.new_home] {
    if database.role is :leading(_) { expect @model.matches(database.rows) }
  }
}

fn Rig.exchange(edit self) {
  @advance(:exchange(:old_home))
  @advance(:exchange(:new_home))
}

test "whichever home serves has just the accepted edits, and can always move again" (
  warm_up: SmallId,
  rounds: List<List<Transition>>,
) {
  var rig = Rig.new()
  for _ in 0..warm_up { rig.exchange() }
  for transitions in rounds {
    rig.advance(:leave)
    for transition in transitions { rig.advance(transition) }

    // Once the network behaves, a home that's told to leave does so. It takes one exchange for each
    // change in the backlog, and the rest is for comparing the rows and resting between pauses.
    backlog = if rig.owner().role is :leading(leader) { leader.log.backlog() } else { 0 }
    leaving = home_for(rig.term())
    for _ in 0..backlog + 40 {
      if rig.owner().home != leaving and rig.owner().accepts_writes() { break }
      rig.advance(:leave)
      rig.exchange()
    }

    expect rig.owner().home != leaving and rig.owner().accepts_writes()
  }
}

test "after a cancel, the old home takes every edit, whatever comes next" (
  transitions: List<Transition>,
) {
  var rig = Rig.new()
  for _ in 0..5 { rig.exchange() }
  rig.advance(:leave)
  rig.pair.ask(:old_home, 0, :cancel, rig.now)
  for transition in transitions {
    rig.advance(transition)
    expect rig.pair.old_home.accepts_writes()
  }
}
