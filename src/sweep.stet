// Sums up many runs, each with its own seed.
import ./schedule { StepCounts }
import ./simulation { Outcome, Run }

pub data Sweep {
  runs: Size = 0,
  switches: List<Duration> = [],  // The length of each pause that ended in a switch, unless idle.
  idle_switches: List<Duration> = [],
  called_off: List<Duration> = [],
  differences: Size = 0,
  open_mismatches: Size = 0,
  steps: StepCounts? = none,  // This is none if there was no drill.
  cancelled: Size = 0,
  broken_seeds: List<Int> = [],
  unfinished_seeds: List<Int> = [],
}

pub fn Sweep.add(edit self, seed: Int, run: Run) {
  @runs += 1
  @differences += run.difference_count()
  @open_mismatches += run.open_mismatch_count()
  if run.steps is some(counts) { @steps = counts.plus(@steps else StepCounts {}) }
  if run.ended_as_cancelled() { @cancelled += 1 }
  for pause in run.pauses {
    match pause.ending {
      :switched => @switches.push(pause.lasted)
      :switched_when_idle => @idle_switches.push(pause.lasted)
      :called_off => @called_off.push(pause.lasted)
      :still_paused => {}  // Its length isn't known, and its run is listed as unfinished.
    }
  }

  match run.outcome() {
    :done => {}
    :broken => @broken_seeds.push(seed)
    :unfinished => @unfinished_seeds.push(seed)
  }
}

// The worst of the runs' outcomes.
pub fn Sweep.outcome(self) -> Outcome {
  if not @broken_seeds.is_empty() { return :broken }
  if @unfinished_seeds.is_empty() { :done } else { :unfinished }
}
