// Proves the rules that involve both homes, on the worst network there could be.
//
// A Pair keeps every message that was ever sent, and may deliver any of them at any time, as often
// as it likes. Its claims hold after any series of its methods, so they cover all losses, repeats,
// delays and crashes. The command doesn't run this, but its databases are the ones used here.
import ./database { Database, Settings }
import ./edits { Edit }
import ./messages { Envelope, Home, Term }
import ./tables { Change, Tables }

pub type Pair {
  pub readonly old_home: Database,
  pub readonly new_home: Database,
  pub readonly sent: List<Envelope> = [],
}
  // Only one side accepts writes at a time.
  claim not (@old_home.accepts_writes() and @new_home.accepts_writes())

  // That's because a home only serves in a term that the other has already given up.
  claim @old_home.home is :old_home and @new_home.home is :new_home
  claim if @old_home.role is :leading(_) { @new_home.term >= @old_home.term }
  claim if @new_home.role is :leading(_) { @old_home.term >= @new_home.term }
  claim every envelope in @sent {
    (envelope.to is not :new_home or is_true_of(envelope, @old_home, @new_home.term))
      and (envelope.to is not :old_home or is_true_of(envelope, @new_home, @old_home.term))
  }

  // A pause only begins when what the other home really lacks fits the limit.
  claim every method {
    pauses_within_limit(old @old_home, @old_home, @new_home)
      and pauses_within_limit(old @new_home, @new_home, @old_home)
  }

  // That's because the follower really has all that the leader takes it to have.
  claim leads(@old_home, @new_home) or leads(@new_home, @old_home)
  claim every envelope in @sent {
    (envelope.to is not :new_home or is_honest(envelope, @old_home, @new_home))
      and (envelope.to is not :old_home or is_honest(envelope, @new_home, @old_home))
  }

// True if `first` serves, or was the last to.
spec fn leads(first: Database, second: Database) -> Bool {
  match first.role {
    :leading(leader) => {
      second.term == first.term and leader.log.confirmed <= second.position() <= first.position()
    }
    :handing_over(_) => {
      second.role is :following(_)
        and (second.term == first.term - 1 or second.term == first.term + 1)
        and second.position() == first.position()
    }
    :following(_) => false
  }
}

// A report never overstates, and a batch never goes past the log. Nor can a late report or a late
// acceptance leave both homes waiting for each other.
spec fn is_honest(envelope: Envelope, sender: Database, receiver: Database) -> Bool {
  sender.stands_by(envelope.message) and match envelope.message {
    :progress(_) => not (sender.role is :handing_over(_) and envelope.term == sender.term)
    :accepted => {
      envelope.term != receiver.term
        or receiver.role is not :handing_over(_)
        or sender.role is :leading(_)
    }
    else => true
  }
}

// No message is from a term that its sender hasn't reached, and the sender of a handover stands by
// it until the receiver has moved on.
spec fn is_true_of(envelope: Envelope, sender: Database, receivers_term: Term) -> Bool {
  if envelope.message is :handover(handover) and receivers_term < envelope.term {
    sender.term == envelope.term and sender.role is :handing_over(offered) and offered == handover
  } else {
    envelope.term <= sender.term
  }
}

pub fn Pair.new(take rows: Tables, settings: Settings) -> Pair {
  Pair { old_home: Database.old_home(rows, settings), new_home: Database.new_home(settings) }
}

pub fn Pair.deliver(edit self, index: Size, now: Duration) {
  require index < @sent.size

  // At the moment of a switch, in either direction, both sides' rows have the same checksum.
  claim if took_over(old @old_home, @old_home) or took_over(old @new_home, @new_home) {
    @old_home.rows.checksum == @new_home.rows.checksum
  }

  envelope = copy @sent[index]
  match envelope.to {
    :old_home => @sent.append(@old_home.receive(envelope, now).sent)
    :new_home => @sent.append(@new_home.receive(envelope, now).sent)
    :coordinator | :application => {}
  }
}

pub spec fn pauses_within_limit(before: Database, after: Database, other: Database) -> Bool {
  not before.accepts_writes()
    or after.accepts_writes()
    or after.position() - other.position() <= before.settings.limits.max_backlog
}

pub spec fn took_over(before: Database, after: Database) -> Bool {
  before.role is :following(_) and after.role is :leading(_)
}

// The application and the coordinator aren't trusted: they may ask anything of either home.
pub type Request = edits(start: Size, List<Edit>) | leave

pub fn Pair.ask(edit self, home: Home, term: Term, request: Request, now: Duration) {
  envelope = match request {
    :edits(start, edits) => {
      Envelope { from: :application, to: home, term, message: :edits(start, edits) }
    }
    :leave => Envelope { from: :coordinator, to: home, term, message: :leave }
  }

  edit database = if home is :old_home { @old_home } else { @new_home }
  @sent.append(database.receive(envelope, now).sent)
}

pub fn Pair.tick(edit self, home: Home, now: Duration) {
  edit database = if home is :old_home { @old_home } else { @new_home }
  @sent.append(database.tick(now).sent)
}

pub fn Pair.restart(edit self, home: Home) {
  edit database = if home is :old_home { @old_home } else { @new_home }
  @sent.append(database.restart().sent)
}

pub fn Pair.stray_write(edit self, home: Home, change: Change) {
  edit database = if home is :old_home { @old_home } else { @new_home }
  _ = database.stray_write(change)
}
