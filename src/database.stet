// A database node. Both homes follow these same rules, and only start in different roles.
import ./chunks { BatchSize, Chunk }
import ./follower { Follower }
import ./leader { Leader, PauseLimits, Tally }
import ./messages { Envelope, Home, Message, Node, Output, Term, other_home }
import ./tables { Change, Tables }

pub data Settings {
  chunk_size: BatchSize = 100,
  replay_size: BatchSize = 50,
  limits: PauseLimits = PauseLimits {},
}

pub type Role = leading(Leader) | following(Follower)

pub type Database {
  pub readonly home: Home,
  pub readonly settings: Settings,
  pub readonly rows: Tables,
  pub readonly term: Term = 0,
  pub readonly role: Role,
}

pub fn Database.old_home(take rows: Tables, settings: Settings) -> Database {
  Database { home: :old_home, settings, rows, role: :leading(Leader.new(0, Tally {})) }
}

pub fn Database.new_home(settings: Settings) -> Database {
  role = Role.following(Follower.new(0, :copying))
  Database { home: :new_home, settings, rows: Tables.new(), role }
}

pub fn Database.tick(edit self, now: Duration) -> Output {
  var output = Output {}
  if edit @role is :leading(leader) { leader.tick(now, edit output.events) }
  match @role {
    :leading(_) => @announce(edit output)
    :following(follower) => {
      @tell_peer(edit output, :progress(follower.progress(@rows)))
      if follower.chunk_request() is some(request) {
        @tell_peer(edit output, :chunk_request(request))
      }
    }
  }

  output
}

pub fn Database.receive(edit self, envelope: Envelope, now: Duration) -> Output {
  var output = Output {}
  if envelope.term == @term {
    match @role {
      :leading(_) => @lead(envelope.message, now, edit output)
      :following(_) => @follow(envelope.message, edit output)
    }
  }

  output
}

fn Database.lead(edit self, message: Message, now: Duration, edit output: Output) {
  :leading(leader) = edit @role else return
  match message {
    :edits(start, requests) => {
      leader.apply_edits(edit @rows, start, requests)
      @tell(edit output, :application, :edits_done(leader.tally.done))
    }
    :chunk_request(request) => {
      chunk = Chunk.read(@rows, leader.log.end(), request.after, @settings.chunk_size)
      @tell_peer(edit output, :chunk(chunk))
    }
    :progress(progress) => {
      _ = leader.hear_progress(progress, @rows.checksum, @settings.limits, now, edit output.events)
      batch = leader.log.next_batch(@settings.replay_size, @rows.checksum)
      @tell_peer(edit output, :batch(batch))
    }
    else => {}
  }
}

fn Database.follow(edit self, message: Message, edit output: Output) {
  :following(follower) = edit @role else return
  match message {
    :batch(batch) => follower.receive_batch(edit @rows, batch, edit output.events)
    :chunk(chunk) => follower.receive_chunk(edit @rows, chunk, edit output.events)
    else => {}
  }
}

// Starts again after a crash, without what the node only held in memory.
pub fn Database.restart(edit self) -> Output {
  var output = Output {}
  match edit @role {
    :leading(leader) => leader.restart(edit output.events)
    :following(follower) => follower.restart()
  }

  output
}

// A fault: something writes to the follower's copy behind the log's back. Returns whether it did.
pub fn Database.stray_write(edit self, change: Change) -> Bool {
  if @role is not :following(_) { return false }
  @rows.write(change)
  true
}

fn Database.announce(self, edit output: Output) {
  @tell(edit output, :coordinator, :serving)
  @tell(edit output, :application, :serving)
}

fn Database.tell_peer(self, edit output: Output, take message: Message) {
  @tell(edit output, other_home(@home), message)
}

fn Database.tell(self, edit output: Output, to: Node, take message: Message) {
  output.sent.push(Envelope { from: @home, to, term: @term, message })
}
