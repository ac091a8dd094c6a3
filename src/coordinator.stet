// Carries out the operator's plan, by telling the home that serves when it should leave. The homes
// keep the customer safe by themselves, so a coordinator that's down or confused only costs time.
import ./messages { Envelope, Home, Message, Output, Term }

type State = moving | holding(until: Duration) | cancelling | retreating | finished(Home)

pub type Coordinator { retreat_after: Duration?, state: State = :moving, term: Term = 0 }
  // Nothing takes back a cancel.
  claim every method {
    if (old self).wants_old_home() { @wants_old_home() }
  }

pub spec fn Coordinator.wants_old_home(self) -> Bool {
  @state is :cancelling | :retreating | :finished(:old_home)
}

pub fn Coordinator.new(retreat_after: Duration?) -> Coordinator { Coordinator { retreat_after } }

// The home where the plan has left the customer, once a move or a retreat has finished it.
pub fn Coordinator.final_home(self) -> Home? {
  if @state is :finished(home) { home } else { none }
}

// Once a retreat has been ordered, the customer is on their way back anyway.
pub fn Coordinator.cancel(edit self) {
  claim @wants_old_home()
  claim if (old self).wants_old_home() { identical(self, old self) }

  if @state is :moving | :holding(_) | :finished(:new_home) { @state = :cancelling }
}

pub fn Coordinator.receive(edit self, envelope: Envelope, now: Duration) -> Output {
  var output = Output {}
  if envelope.message is not :serving or envelope.term < @term { return output }
  @term = envelope.term
  serving = envelope.from

  match @state {
    :moving if serving is :new_home => {
      @state = if @retreat_after is some(wait) {
        :holding(now + wait)
      } else {
        :finished(:new_home)
      }
    }
    :holding(until) if now >= until => @order_retreat(edit output)
    :cancelling if serving is :new_home => @order_retreat(edit output)
    :retreating if serving is :old_home => @state = :finished(:old_home)
    else => {}
  }

  message: Message = match @state {
    :moving | :retreating => :leave
    :cancelling => :cancel
    :holding(_) | :finished(_) => return output
  }

  output.sent.push(Envelope { from: :coordinator, to: serving, term: @term, message })
  output
}

fn Coordinator.order_retreat(edit self, edit output: Output) {
  @state = :retreating
  output.events.push(:retreat_ordered)
}
