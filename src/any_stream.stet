// Adds the customer's application to a Pair, to prove that its whole stream of edits arrives. Its
// messages too may be lost, repeated or overtaken.
import ./any_network { Pair }
import ./application { Application, EditsPerSecond }
import ./database { Settings }
import ./edits { Edit }
import ./messages { Envelope, Home, Term }
import ./one_database { after_edits, holds }
import ./tables { Change, Tables }

pub type Move {
  pub readonly pair: Pair,
  pub readonly application: Application,
  pub readonly requests: List<Envelope> = [],  // All that the application has ever sent.
}
  // Rule 5 in NOTES.md. The homes accept the stream in order, and nothing is confirmed before it's
  // accepted.
  claim @pair.accepted.is_prefix_of(@application.stream.value)
  claim @application.confirmed <= @pair.accepted.size

  // Once the stream is confirmed, the home that serves has what one database would have.
  claim if @application.is_finished() and not @pair.had_collision {
    expected = after_edits(@pair.history.initial.contents(), @application.stream.value)
    (not @pair.old_home.accepts_writes() or holds(@pair.old_home.rows, expected))
      and (not @pair.new_home.accepts_writes() or holds(@pair.new_home.rows, expected))
  }

  claim every method { @application.stream == old @application.stream }
  claim every request in @requests { @application.could_send(request.message) }

pub fn Move.new(
  take rows: Tables,
  take stream: List<Edit>,
  settings: Settings,
  rate: EditsPerSecond,
) -> Move {
  claim identical(result.pair.history.initial, old rows)
    and result.application.stream.value == old stream

  Move { pair: Pair.new(rows, settings), application: Application.new(stream, rate) }
}

// Anything that can happen next.
pub type Transition =
  | send_edits
  | deliver_request(index: Size)              // One of `requests` arrives.
  | deliver(index: Size, loses_answer: Bool)  // One of the homes' messages arrives.
  | order_to_leave(Home, Term)
  | order_to_cancel(Home, Term)
  | tick(Home)
  | restart(Home)
  | stray_write(Home, Change)

pub fn Move.advance(edit self, transition: Transition, now: Duration) {
  match transition {
    :send_edits => @requests.append(@application.tick(now).sent)
    :deliver_request(index) => {
      request = @requests[index]
      if request.message is :edits(excerpt) and Home.of(request.to) is some(home) {
        @pair.ask(home, request.term, :edits(excerpt), now)
      }
    }
    :deliver(index, loses_answer) => if @pair.sent[index].envelope.to is :application {
      @requests.append(@application.receive(@pair.sent[index].envelope, now).sent)
    } else {
      @pair.deliver(index, now, loses_answer)
    }
    :order_to_leave(home, term) => @pair.ask(home, term, :leave, now)
    :order_to_cancel(home, term) => @pair.ask(home, term, :cancel, now)
    :tick(home) => @pair.tick(home, now)
    :restart(home) => @pair.restart(home, now)
    :stray_write(home, change) => @pair.stray_write(home, change)
  }
}
