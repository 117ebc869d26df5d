// Looks for a witness: a record after the suspect that the consumer can handle.
//
// A witness is kept, even from one suspect to the next, until a process fails on a control. A new
// one is found in one of two ways:
// - The sweep takes each waiting record once, in order. It only moves on when the consumer has
//   passed its recent records and then failed on the witness. That shows that the consumer works
//   and the witness is bad, so a sweep can go quickly.
// - Guessing takes over when there's no recent record, or nothing left to sweep. A failure may then
//   be the consumer's own, so no record is ruled out, and restarts slow down as usual. A new line
//   gives the sweep something to try again.
import io
import ./backlog { Backlog }
import ./entries { Entry, Number }
import ./evidence { Comparison, Recent }

pub type Search {
  witness: Number? = none,
  // The records after the suspect, up to this one, have made a working consumer fail.
  swept_through: Int = 0,
  guesses: Guesses = Guesses {},
}

pub fn Search.new() -> Search { Search {} }

// The suspect is the first unacknowledged record. Returns none if only gaps and blank lines follow.
pub fn Search.choose_witness(edit self, recent: Recent, edit backlog: Backlog) -> Entry? {
  after_suspect = backlog.acknowledged + 2
  witness = if @witness is some(kept) and kept >= after_suspect {
    try (backlog.record_from(kept) else backlog.record_from(after_suspect))
  } else {
    try (@next_to_sweep(recent, edit backlog) else @guesses.next(edit backlog))
  }

  @witness = witness.first
  witness
}

// Call this when a process that was given these probes has ended.
pub fn Search.note_exit(edit self, probes: Comparison) {
  if probes.finding() is :failed_on_control { @witness = none }
  if probes.bad_witness() is some(number) { @swept_through = max(@swept_through, number) }
}

pub fn Search.can_sweep(self, recent: Recent, edit backlog: Backlog) -> Bool {
  (@next_to_sweep(recent, edit backlog) catch io.Error(_) { none }) is not none
}

fn Search.next_to_sweep(self, recent: Recent, edit backlog: Backlog) -> Entry? {
  if recent.records.is_empty() { return none }
  backlog.record_from(max(@swept_through, backlog.acknowledged + 1) + 1)
}

// These are drawn at random and taken in turn, alternately. A draw gets past a whole run of bad
// records, but it mostly lands just after a wide gap if there is one.
type Guesses { next_in_turn: Number = 1, is_drawing: Bool = false }

fn Guesses.next(edit self, edit backlog: Backlog) -> Entry? {
  after_suspect = backlog.acknowledged + 2
  @is_drawing = not @is_drawing
  choice = if @is_drawing {
    after_suspect + Random.below(backlog.next_number() - after_suspect)
  } else {
    max(@next_in_turn, after_suspect)
  }

  witness = try (backlog.record_from(choice) else backlog.record_from(after_suspect))
  if not @is_drawing { @next_in_turn = witness.first + 1 }
  witness
}
