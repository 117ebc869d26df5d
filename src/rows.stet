// Turns the feed's lines into the rows that the echo prints, and holds each until its number may be
// shown.
import ./entries { Number }
import ./lines { Line }

const max_shown_bytes = 200

// `bytes` is all that's printed, from the number to the newline.
pub data Row { number: Number, bytes: List<u8> }

pub type Rows { next_number: Number, allowed_through: Int = 0, held: Deque<Row> = Deque() }

// `next_number` is the one that the backlog will give the first line.
pub fn Rows.new(next_number: Number) -> Rows { Rows { next_number } }

// Like the backlog, it gives every line a number, whether or not that's whole.
pub fn Rows.add(edit self, lines: [Line]) {
  for line in lines {
    if line is :whole(text) {
      @held.push_back(Row { number: @next_number, bytes: format(@next_number, text) })
    }

    @next_number += 1
  }
}

pub fn Rows.allow_through(edit self, number: Int) { @allowed_through = number }

pub fn Rows.has_allowed(self) -> Bool {
  @held.first() is some(oldest) and oldest.number <= @allowed_through
}

pub fn Rows.take_allowed(edit self) -> List<Row> {
  var allowed = List<Row>()
  while @has_allowed() and @held.pop_front() is some(oldest) { allowed.push(oldest) }
  allowed
}

fn format(number: Number, text: [u8]) -> List<u8> { concat(["{number} ", visible(text), "\n"]) }

fn visible(text: [u8]) -> List<u8> {
  rest = text.strip_suffix("\r") else text
  var shown =
    rest.first_items(max_shown_bytes).map(byte => if byte is ' '..='~' { byte } else { '?' })
  if rest.size > max_shown_bytes { shown.extend("...") }
  shown
}
