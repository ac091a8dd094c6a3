// Carries out the operator's plan, by telling the home that serves when it should leave. The homes
// keep the customer safe by themselves, so a coordinator that's down or confused only costs time.
import ./messages { Envelope, Output, Term }

type Plan = moving | holding(until: Duration) | retreating | finished

pub type Coordinator { retreat_after: Duration?, plan: Plan = :moving, term: Term = 0 }

pub fn Coordinator.new(retreat_after: Duration?) -> Coordinator { Coordinator { retreat_after } }

pub fn Coordinator.is_finished(self) -> Bool { @plan is :finished }

pub fn Coordinator.receive(edit self, envelope: Envelope, now: Duration) -> Output {
  var output = Output {}
  if envelope.message is not :serving or envelope.term < @term { return output }
  @term = envelope.term
  serving = envelope.from

  match @plan {
    :moving if serving is :new_home => {
      @plan = if @retreat_after is some(wait) { :holding(now + wait) } else { :finished }
    }
    :holding(until) if now >= until => {
      @plan = :retreating
      output.events.push(:retreat_ordered)
    }
    :retreating if serving is :old_home => @plan = :finished
    else => {}
  }

  if @plan is :moving | :retreating {
    output.sent.push(Envelope { from: :coordinator, to: serving, term: @term, message: :leave })
  }

  output
}
