// Says when each step of a drill is due, as a run goes on.
import ./drill { Action, Milestone, Step }
import ./events { Event }

pub data StepCounts { done: Size = 0, never_reached: Size = 0 }

pub fn StepCounts.plus(self, other: StepCounts) -> StepCounts {
  StepCounts { done: @done + other.done, never_reached: @never_reached + other.never_reached }
}

// `index` is the step's place in the drill.
type Waiting { delay: Duration, index: Size }
type Timed { due: Duration, index: Size }

pub type Schedule {
  actions: List<Action>,
  seen: Map<Milestone, Int> = Map(),
  waiting: Map<(Milestone, Int), List<Waiting>> = Map(),  // By the milestone that they wait for.
  timed: Heap<Timed> = Heap(),
  done: Size = 0,
}

pub fn Schedule.new(steps: [Step]) -> Schedule {
  var schedule = Schedule { actions: steps.map(step => step.action) }
  for index, step in steps {
    match step.when {
      :at(due) => schedule.timed.push(Timed { due, index }, is_sooner)
      :after(delay, milestone, number) => {
        schedule.waiting.get_or_insert((milestone, number), []).push(Waiting { delay, index })
      }
    }
  }

  schedule
}

pub fn Schedule.hear(edit self, event: Event, now: Duration) {
  milestone = milestone_of(event) else return
  @seen.increment(milestone)
  for step in @waiting.swap_remove((milestone, @seen[milestone])) else [] {
    @timed.push(Timed { due: now + step.delay, index: step.index }, is_sooner)
  }
}

// Returns the next action that's due by now, and counts its step as done.
pub fn Schedule.next_due(edit self, now: Duration) -> Action? {
  if (try @timed.peek()).due > now { return none }
  step = try @timed.pop(is_sooner)
  @done += 1
  @actions[step.index]
}

pub fn Schedule.counts(self) -> StepCounts {
  StepCounts { done: @done, never_reached: @actions.size - @done }
}

fn milestone_of(event: Event) -> Milestone? {
  match event {
    :copied(_) => :copied
    :compared(_) => :compared
    :paused(_) => :paused
    :handed_over => :handed_over
    :took_over => :took_over
    else => none
  }
}

fn is_sooner(a: Timed, b: Timed) -> Bool { (a.due, a.index) < (b.due, b.index) }
