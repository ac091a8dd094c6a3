// The four nodes, and what they say to each other. Any message may be lost, repeated or overtaken,
// so a node says what it needs again at each tick, until it no longer needs it.
import ./change_log { Batch }
import ./chunks { Chunk, Position }
import ./events { NodeEvent }
import ./excerpt { Excerpt }
import ./follower { ChunkRequest, Progress }
import ./history { History }
import ./leader { Tally }
import ./tables { Checksum, Key }

pub table Node | title: Str {
  old_home     | "the old home"
  new_home     | "the new home"
  coordinator  | "the coordinator"
  application  | "the application"
}

pub type Home = Node where it is :old_home | :new_home

pub const homes: [Home; 2] = [:old_home, :new_home]

pub fn other_home(home: Home) -> Home {
  if home is :old_home { :new_home } else { :old_home }
}

// The homes take turns to serve, and a term is the number of a turn.
pub type Term = Size

pub fn home_for(term: Term) -> Home {
  if term % 2 == 0 { :old_home } else { :new_home }
}

// Offers the next term to the follower, and says what its rows must be for it to accept.
pub data Handover { position: Position, checksum: Checksum, tally: Tally }

pub type Message =
  | edits(Excerpt)
  | edits_done(Size)  // How much of that stream is saved.
  | serving           // The sender serves in this term.
  | leave             // The home that serves in this term should hand over.
  | cancel            // The old home, which serves in this term, should stay for good.
  | progress(Progress)
  | batch(Batch)
  | chunk_request(ChunkRequest)
  | chunk(Chunk)
  | handover(Handover)
  | accepted  // The sender has taken the term that it was offered.
  | declined  // The sender has passed up that term, and gives the next one back.

// True if what a batch or a chunk says of this key is so.
pub spec fn Message.agrees(self, history: History, key: Key) -> Bool {
  match self {
    :batch(batch) => history.has_run(batch.start, batch.changes)
    :chunk(chunk) => chunk.agrees(history, key)
    else => true
  }
}

pub data Envelope { from: Node, to: Node, term: Term, message: Message }

// All that comes of a node's acting once. What it changed is saved before anything is sent.
pub data Output { sent: List<Envelope> = [], events: List<NodeEvent> = [] }
