// A database node. Both homes follow these same rules, and only start in different roles.
part database_claims

import ./chunks { BatchSize, Chunk, Position }
import ./events { NodeEvent }
import ./follower { Follower, position_after }
import ./history { History }
import ./leader { Leader, PauseLimits, Tally, has_made, next_edits }
import ./messages { Envelope, Handover, Home, Message, Node, Output, Term, home_for, other_home }
import ./tables { Change, Key, Tables }

pub data Settings {
  chunk_size: BatchSize = 100,
  replay_size: BatchSize = 50,
  limits: PauseLimits = PauseLimits {},
}

pub type Role = leading(Leader) | handing_over(Handover) | following(Follower)

pub type Database {
  pub readonly home: Home,
  pub readonly settings: Settings,
  pub readonly rows: Tables,
  pub readonly term: Term = 0,
  pub readonly role: Role,
}
  claim (@role is :leading(_)) == (home_for(@term) == @home)
  claim if @role is :handing_over(handover) { @rows.checksum == handover.checksum }
  claim every method { @settings == old @settings }
  claim every method except [receive, lead] {
    if @trusts_follower() { (old self).trusts_follower() }
  }

pub fn Database.old_home(take rows: Tables, settings: Settings) -> Database {
  claim result.settings == settings and not result.trusts_follower()

  Database { home: :old_home, settings, rows, role: :leading(Leader.new(0, Tally {})) }
}

pub fn Database.new_home(settings: Settings) -> Database {
  claim result.settings == settings

  role = Role.following(Follower.new(0, :copying))
  Database { home: :new_home, settings, rows: Tables.new(), role }
}

pub fn Database.accepts_writes(self) -> Bool {
  @role is :leading(leader) and not leader.is_paused()
}

pub fn Database.has_cancelled(self) -> Bool {
  @role is :leading(leader) and leader.phase is :cancelled
}

pub fn Database.has_open_mismatch(self) -> Bool {
  @role is :following(follower) and follower.stage is :comparing_again
}

pub spec fn Database.trusts_follower(self) -> Bool {
  @role is :leading(leader) and leader.trusts_follower
}

// How many changes this home's rows have had.
pub fn Database.position(self) -> Position {
  match @role {
    :leading(leader) => leader.log.end
    :handing_over(handover) => handover.position
    :following(follower) => follower.position()
  }
}

// The tally moves with the customer.
pub spec fn Database.tally(self) -> Tally {
  match @role {
    :leading(leader) => leader.tally
    :handing_over(handover) => handover.tally
    :following(_) => Tally {}
  }
}

pub spec fn Database.is_copying(self) -> Bool {
  @role is :following(follower) and follower.stage is :copying
}

// True if this key holds what it did at this home's position, as far as it has been copied.
pub spec fn Database.agrees(self, history: History, key: Key) -> Bool {
  if @role is :following(follower) {
    follower.agrees(@rows, history, key)
  } else {
    @rows.get(key) == history.row_at(@position(), key)
  }
}

// True if a chunk holds this home's rows at the position that it names, or a batch a part of its
// log.
pub spec fn Database.is_source_of(self, message: Message) -> Bool {
  match message {
    :chunk(chunk) => {
      @role is :leading(_) and chunk.position == @position() and every key: Key {
        not chunk.covers(key) or chunk.rows.get(key) == @rows.get(key)
      }
    }
    :batch(batch) => {
      @role is :leading(leader)
        and batch.start == leader.log.confirmed
        and batch.changes.is_prefix_of(leader.log.changes())
    }
    else => true
  }
}

// True of every message that this home sends, from then on.
pub spec fn Database.stands_by(self, message: Message) -> Bool {
  match message {
    :progress(progress) =>
      progress.position <= @position() and (progress.stage is :copying or not @is_copying())
    :batch(batch) => batch.start + batch.changes.size <= @position()
    :edits(_) | :leave | :cancel => false
    else => true
  }
}

pub fn Database.tick(edit self, now: Duration) -> Output {
  claim every sent in result.sent { @is_source_of(sent.message) and @stands_by(sent.message) }
  claim identical(@rows, old @rows)

  // A tick stops writes just at the announced time, in a home that has been told to leave and isn't
  // resting, if it trusts its follower, is in touch, and what that's known to lack fits the limit.
  claim if (old self).accepts_writes() {
    is_due = @settings.limits.pause_at == now
      and old @role is :leading(leader)
      and leader.phase is :leaving
      and now >= leader.rests_until
      and leader.trusts_follower
      and leader.is_in_touch(now)
      and leader.log.backlog() <= @settings.limits.max_backlog
    @accepts_writes() == not is_due
  }

  var output = Output {}
  if edit @role is :leading(leader) { leader.tick(@settings.limits, now, edit output.events) }
  match @role {
    :leading(_) => @announce(edit output)
    :handing_over(handover) => @tell_peer(edit output, :handover(handover))
    :following(follower) => {
      @tell_peer(edit output, :progress(follower.progress(@rows, now)))
      if follower.chunk_request() is some(request) {
        @tell_peer(edit output, :chunk_request(request))
      }
    }
  }

  output
}

// The default for a caller of `receive` that has no network to ask.
pub fn never_lost() -> Bool { false }

// A leader answers the other home with a batch or a chunk. Those can be large, and are asked for at
// every tick, so it first calls `is_answer_lost`, and doesn't read or send one that would be lost.
// It calls that at most once, and then has nothing else to send.
pub fn Database.receive(
  edit self,
  envelope: Envelope,
  now: Duration,
  is_answer_lost: fn() -> Bool = never_lost,
) -> Output {
  // What a home says is true.
  claim every sent in result.sent { @is_source_of(sent.message) and @stands_by(sent.message) }

  // Copying and replaying, in either direction (rules 1 and 6 in NOTES.md).
  claim only_edits_change_rows(old self, self, envelope)
  claim replays_batch(old self, self, envelope)
  claim only_leader_answers(self, envelope, result.sent)
  claim answers_with_what_is_next(old self, self, envelope, result.sent, now)
  claim if is_owed_answer(old self, self, envelope) {
    result.sent.size == if is_worth_reading returned false { 0 } else { 1 }
  }

  // Edits (rules 2 and 5).
  claim makes_next_edits(old self, self, envelope)
  claim only_writer_makes_edits(old self, self, envelope)
  claim confirms_just_its_edits(self, result.sent)
  claim logs_request(old self, self, envelope, result.sent)

  // Pausing and switching (rules 3 and 4).
  claim only_trusts_compared_rows(old self, self, envelope)
  claim only_pauses_within_limit(old self, self, envelope)
  claim only_hands_over_on_match(old self, self, envelope)
  claim only_takes_over_on_match(old self, self, envelope)

  // Cancelling (rule 9).
  claim cancels_just_when_told(old self, self, envelope, result.events)

  var output = Output {}
  match envelope.message {
    :handover(handover) => @answer_handover(envelope.term, handover, edit output)
    :accepted => @step_down(envelope.term)
    :declined => @take_back(envelope.term, now, edit output)
    else => if envelope.term == @term {
      match @role {
        :leading(_) => @lead(envelope.message, now, is_answer_lost, edit output)
        :following(_) => @follow(envelope.message, edit output)
        :handing_over(_) => {}
      }
    }
  }

  output
}

fn Database.lead(
  edit self,
  message: Message,
  now: Duration,
  is_answer_lost: fn() -> Bool,
  edit output: Output,
) {
  :leading(leader) = edit @role else return
  match message {
    :edits(excerpt) => {
      leader.apply_edits(edit @rows, excerpt.start, excerpt.edits())
      @tell(edit output, :application, :edits_done(leader.tally.done))
    }
    :leave => leader.start_leaving()
    :cancel => leader.cancel(edit output.events)
    :chunk_request(request) => if is_worth_reading(is_answer_lost) {
      chunk = Chunk.read(@rows, leader.log.end, request.after, @settings.chunk_size)
      @tell_peer(edit output, :chunk(chunk))
    }
    :progress(progress) => {
      checksum = @rows.checksum
      match leader.hear_progress(progress, checksum, @settings.limits, now, edit output.events) {
        :keep_leading => if is_worth_reading(is_answer_lost) {
          batch = leader.log.next_batch(@settings.replay_size, checksum, now)
          @tell_peer(edit output, :batch(batch))
        }
        :hand_over => {
          handover = Handover { position: leader.log.end, checksum, tally: leader.tally }
          @hand_over(handover, edit output)
        }
      }
    }
    else => {}
  }
}

// This has a name so that a claim can ask what it returned, which it can't of a closure.
fn is_worth_reading(is_answer_lost: fn() -> Bool) -> Bool { not is_answer_lost() }

fn Database.follow(edit self, message: Message, edit output: Output) {
  :following(follower) = edit @role else return
  match message {
    :batch(batch) => follower.receive_batch(edit @rows, batch, edit output.events)
    :chunk(chunk) => follower.receive_chunk(edit @rows, chunk, edit output.events)
    else => {}
  }
}

// There's no timing out from here. The other home may be serving, even if nothing is heard from it.
fn Database.hand_over(edit self, handover: Handover, edit output: Output) {
  proved require @role is :leading(_) and handover.checksum == @rows.checksum

  @term += 1
  @role = :handing_over(handover)
  output.events.push(:handed_over)
  @tell_peer(edit output, :handover(handover))
}

// The rows are checked again here, since they may have changed since the report that matched.
fn Database.answer_handover(edit self, offered: Term, handover: Handover, edit output: Output) {
  if @role is :following(follower) and offered == @term + 1 {
    if follower.position() == handover.position and @rows.checksum == handover.checksum {
      output.events.push(:took_over)
      @start_serving(offered, Leader.new(handover.position, handover.tally), edit output)
    } else {
      @term = offered + 1
      @role = :following(Follower.new(follower.position(), :comparing_again))
    }
  }

  // An offer that's repeated gets the same answer again.
  match @role {
    :leading(_) if @term == offered => @tell_peer(edit output, :accepted)
    :following(_) if @term == offered + 1 => @tell_peer(edit output, :declined)
    else => {}
  }
}

// Changes now flow this way. The rows are compared again too, so that a retreat is as careful as
// the move was.
fn Database.step_down(edit self, accepted: Term) {
  if @role is :handing_over(handover) and accepted == @term {
    @role = :following(Follower.new(handover.position, :comparing))
  }
}

fn Database.take_back(edit self, returned: Term, now: Duration, edit output: Output) {
  if @role is :handing_over(handover) and returned == @term + 1 {
    var leader = Leader.new(handover.position, handover.tally)
    leader.resume(:declined, now, edit output.events)
    @start_serving(returned, leader, edit output)
  }
}

fn Database.start_serving(edit self, term: Term, take leader: Leader, edit output: Output) {
  proved require home_for(term) == @home and not leader.trusts_follower

  @term = term
  @role = :leading(leader)
  @announce(edit output)
}

// Starts again after a crash, without what the node only held in memory.
pub fn Database.restart(edit self) -> Output {
  claim if (old self).accepts_writes() { @accepts_writes() }
  claim identical(@rows, old @rows)

  var output = Output {}
  match edit @role {
    :leading(leader) => leader.restart(edit output.events)
    :handing_over(_) => {}
    :following(follower) => follower.restart()
  }

  output
}

// A fault: something writes to the follower's copy behind the log's back. Returns whether the row
// changed.
pub fn Database.stray_write(edit self, change: Change) -> Bool {
  claim result == (@rows.get(change.key) != (old @rows).get(change.key))

  if @role is not :following(_) or @rows.get(change.key) == change.row { return false }
  @rows.write(change)
  true
}

fn Database.announce(self, edit output: Output) {
  @tell(edit output, :coordinator, :serving)
  @tell(edit output, :application, :serving)
}

fn Database.tell_peer(self, edit output: Output, take message: Message) {
  @tell(edit output, other_home(@home), message)
}

fn Database.tell(self, edit output: Output, to: Node, take message: Message) {
  output.sent.push(Envelope { from: @home, to, term: @term, message })
}
