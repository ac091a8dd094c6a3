// The customer's application. It makes edits at a steady rate, and sends each one to the home that
// it last heard from, until that's confirmed.
import ./edits { Edit }
import ./excerpt { Excerpt }
import ./messages { Envelope, Message, Output, Term, home_for }

pub type EditsPerSecond = Int where 1 <= it <= 4_294_967_295

const max_edits_per_message = 500

pub type Application {
  pub readonly stream: Frozen<List<Edit>>,
  rate: EditsPerSecond,
  term: Term = 0,
  pub readonly confirmed: Size = 0,
  longest_finished_wait: Duration = 0s,
}

pub fn Application.new(take stream: List<Edit>, rate: EditsPerSecond) -> Application {
  Application { stream: Frozen.of(stream), rate }
}

pub fn Application.is_finished(self) -> Bool { @confirmed == @stream.size }

fn Application.made_at(self, index: Size) -> Duration { 1s * index / @rate }

// True if every edit was made before this moment, whether or not it was saved by then.
pub fn Application.is_idle_at(self, time: Duration) -> Bool {
  // Rounding never changes the answer. With more edits than this, their times would be clamped.
  claim if @stream.size <= 1_000_000_000_000 {
    result == (@stream.is_empty() or time.micros() * @rate > (@stream.size - 1) * 1_000_000)
  }

  @stream.is_empty() or time > @made_at(@stream.size - 1)
}

// The longest time from making an edit to hearing that it's saved, counting one that still waits.
pub fn Application.longest_wait(self, now: Duration) -> Duration {
  if @is_finished() { return @longest_finished_wait }
  max(@longest_finished_wait, now - @made_at(@confirmed))
}

// True if the message has a part of this stream.
pub spec fn Application.could_send(self, message: Message) -> Bool {
  message is :edits(excerpt) and excerpt.stream == @stream
}

pub fn Application.tick(self, now: Duration) -> Output {
  claim every sent in result.sent { @could_send(sent.message) }

  last = min(@stream.size, @confirmed + max_edits_per_message)

  // In a long outage they've all been made, which saves going through them at every tick.
  var end = if last > @confirmed and @made_at(last - 1) <= now { last } else { @confirmed }
  while end < last and @made_at(end) <= now { end += 1 }
  if end == @confirmed { return Output {} }

  envelope = Envelope {
    from: :application,
    to: home_for(@term),
    term: @term,
    message: :edits(Excerpt { stream: @stream, start: @confirmed, end }),
  }

  Output { sent: [envelope] }
}

pub fn Application.receive(edit self, envelope: Envelope, now: Duration) -> Output {
  claim @stream == old @stream and every sent in result.sent { @could_send(sent.message) }
  claim @confirmed
    == if envelope.message is :edits_done(count) {
      max(count, old @confirmed)
    } else {
      old @confirmed
    }

  match envelope.message {
    :serving if envelope.term > @term => {
      @term = envelope.term
      return @tick(now)
    }
    :edits_done(count) if count > @confirmed => {
      @longest_finished_wait = @longest_wait(now)
      @confirmed = count
    }
    else => {}
  }

  Output {}
}
