// One request for public records, and the track that it belongs to.
must not panic

import bytes { Bytes }
import time { Date }
import uuid { Uuid }

// A request within both of these limits is simple.
const max_simple_pages = 100
const max_simple_offices = 1

const max_name_size = 32
const name_characters = ascii_set("abcdefghijklmnopqrstuvwxyz0123456789._-")

const max_caseload = 10

pub type Track = simple | complex

pub type Number = Size  // Requests are numbered from 1, in the order they're entered.
pub type Count = Int where it >= 0

// Caseworkers read a subject in a terminal, so it can't hold control characters.
pub type Subject = Text where is_subject(it)

// It's random, so it isn't used again, even after a restart.
pub type ConnectionId = distinct Uuid
pub ConnectionId is Bytes

pub type Name = Text where is_name(it)

// All of the connections that give the same name are one caseworker.
pub type Caseworker = unnamed(ConnectionId) | named(Name)

// The connection that a command came from, and the name that it has given.
pub data Sender { connection: ConnectionId, name: Name? = none }

pub Sender is Bytes {
  version = 2
  fn upgrade(take old: ConnectionId) -> Sender { Sender { connection: old } }
}

// Who has a request, and the day that it was handed out. Older builds didn't save that day.
pub data Hold { caseworker: Caseworker, taken: Date? }

pub Hold is Bytes {
  version = 2
  fn upgrade(take old: ConnectionId) -> Hold { Hold { caseworker: :unnamed(old), taken: none } }
}

// A Hold is boxed so that it takes no memory in the many requests that aren't held.
pub type Stage = incomplete | queued | held(Box<Hold>) | finished

// The dates that a clerk can correct.
pub type DateField = received | perfected

// What a clerk supplies to enter a request.
pub data Intake { received: Date, perfected: Date?, pages: Count, offices: Count, subject: Subject }

pub data Request {
  number: Number,
  received: Date,
  perfected: Date?,
  pages: Count,
  offices: Count,
  subject: Subject,
  is_expedited: Bool = false,
  stage: Stage,
} where (perfected is none) == (stage is :incomplete), (perfected else received) >= received

fn is_subject(text: Str) -> Bool {
  not text.is_empty() and not text.chars.any(char => char.is_unsafe_to_print())
}

fn is_name(text: Str) -> Bool {
  text.size <= max_name_size
    and text.get(0) is some('a'..='z')
    and text.bytes.all(byte => name_characters.has(byte))
}

pub fn Sender.caseworker(self) -> Caseworker {
  if @name is some(name) { :named(name) } else { :unnamed(@connection) }
}

pub fn Caseworker.given_name(self) -> Name? {
  if self is :named(name) { name } else { none }
}

// How many requests they may hold, over both tracks together.
pub fn Caseworker.limit(self) -> Size {
  if self is :named(_) { max_caseload } else { 1 }
}

pub fn Request.track(self) -> Track {
  // The track depends on the pages and the offices, and on nothing else.
  claim (result is :simple) == (@pages <= 100 and @offices <= 1)

  if @pages > max_simple_pages or @offices > max_simple_offices { :complex } else { :simple }
}

pub spec fn Request.is_queued_in(self, track: Track) -> Bool {
  @stage is :queued and @track() == track
}

pub spec fn Request.is_held_in(self, track: Track) -> Bool {
  @stage is :held(_) and @track() == track
}

pub fn Request.holder(self) -> Caseworker? {
  if @stage is :held(hold) { hold.caseworker } else { none }
}
