// The rows that standard output has yet to take. If it falls behind, the oldest are left out, since
// the echo is for where the balloon is now.
import ./rows { Row }

// A pipe takes this much whole or not at all, so its reader never gets part of a row.
const max_piece_bytes = 4096

// Rows are left out once they've waited this long, or have this much behind them.
const max_wait = 1s
const max_bytes = 16 << 20

// This much of the newest is kept however long it has waited, so that a pause loses nothing.
const kept_bytes = 64 << 10

// Whole rows, which are written together.
data Piece { bytes: List<u8>, since: MonotonicTime }

pub type Unprinted {
  // What's left of the piece that's being written. It's never left out, which could join two rows.
  pub readonly current: List<u8> = [],
  pieces: Deque<Piece> = Deque(),
  bytes: Int = 0,  // in `pieces`
}

pub fn Unprinted.new() -> Unprinted { Unprinted {} }

pub fn Unprinted.is_empty(self) -> Bool { @current.is_empty() }

pub fn Unprinted.add(edit self, rows: [Row], now: MonotonicTime) {
  for row in rows {
    @bytes += row.bytes.size
    if @pieces.last() is some(newest) and newest.bytes.size + row.bytes.size <= max_piece_bytes {
      @pieces[@pieces.size - 1].bytes.extend(row.bytes)
    } else {
      @pieces.push_back(Piece { bytes: row.bytes, since: now })
    }
  }

  @advance(0)
}

// Call this when the first `count` bytes of `current` have been written.
pub fn Unprinted.advance(edit self, count: Int) {
  require 0 <= count <= @current.size

  @current.remove_range(0, count)
  if @current.is_empty() and @pieces.pop_front() is some(next) {
    @bytes -= next.bytes.size
    @current = next.bytes
  }
}

// Call this only if the latest write was refused, so that an output which keeps up loses nothing.
pub fn Unprinted.drop_stale(edit self, now: MonotonicTime) {
  while @pieces.first() is some(oldest) {
    behind = @bytes - oldest.bytes.size
    if behind < if now - oldest.since >= max_wait { kept_bytes } else { max_bytes } { break }
    @bytes = behind
    _ = @pieces.pop_front()
  }
}
