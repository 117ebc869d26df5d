// Turns the feed's lines into the rows that the echo prints, and holds each until its number may be
// shown.
import ./entries { Number }
import ./lines { Line }

const max_shown_bytes = 200

// `bytes` is all that's printed, from the number to the newline.
pub data Row { number: Number, bytes: List<u8> }

pub type Rows { next_number: Number, allowed_through: Int = 0, held: Deque<Row> = Deque() }
  // The rows are in order, and no two have the same number.
  claim every at in 1..@held.size { @held[at - 1].number < @held[at].number }
  claim every row in @held { row.number < @next_number }

// Whether the row shows one of these lines, which are numbered from `first`.
spec fn shows_one_of(row: Row, lines: [Line], first: Int) -> Bool {
  lines.get(row.number - first) is some(:whole(text)) and row.bytes == format(row.number, text)
}

// `next_number` is the one that the backlog will give the first line.
pub fn Rows.new(next_number: Number) -> Rows { Rows { next_number } }

// Like the backlog, it gives every line a number, whether or not that's whole.
pub fn Rows.add(edit self, lines: [Line]) {
  spec first = old @next_number
  claim @next_number == first + lines.size and @allowed_through == old @allowed_through
  claim @held.size == old @held.size + lines.count(line => line is :whole(_))
  claim every at, row in old @held { @held[at] == row }

  // Each new row shows a whole line, under that line's own number.
  claim every at in old @held.size..@held.size { shows_one_of(@held[at], lines, first) }

  for line in lines {
    if line is :whole(text) {
      @held.push_back(Row { number: @next_number, bytes: format(@next_number, text) })
    }

    @next_number += 1
  }
}

pub fn Rows.allow_through(edit self, number: Int) { @allowed_through = number }

pub fn Rows.has_allowed(self) -> Bool {
  @held.first() is some(oldest) and oldest.number <= @allowed_through
}

pub fn Rows.take_allowed(edit self) -> List<Row> {
  // Each row leaves once, in order, and as soon as its number is allowed but no sooner.
  claim result.size + @held.size == old @held.size
  claim every at, row in result { row == (old @held)[at] and row.number <= @allowed_through }
  claim every at, row in @held { row == (old @held)[result.size + at] }
  claim not @has_allowed()
  claim @next_number == old @next_number and @allowed_through == old @allowed_through

  var allowed = List<Row>()
  while @has_allowed() and @held.pop_front() is some(oldest) { allowed.push(oldest) }
  allowed
}

fn format(number: Number, text: [u8]) -> List<u8> {
  // Whatever the radio sends, it can't move the cursor or begin a second row.
  claim result.last() == '\n' and every at in 0..result.size - 1 { 32 <= result[at] <= 126 }

  concat(["{number} ", visible(text), "\n"])
}

fn visible(text: [u8]) -> List<u8> {
  spec size = if text.last() == '\r' { text.size - 1 } else { text.size }
  claim if size > 200 {
    result.size == 203 and result[200..] == "...".bytes
  } else {
    result.size == size
  }

  claim every at in 0..min(size, 200) {
    result[at] == if 32 <= text[at] <= 126 { text[at] } else { '?' }
  }

  rest = text.strip_suffix("\r") else text
  var shown =
    rest.first_items(max_shown_bytes).map(byte => if byte is ' '..='~' { byte } else { '?' })
  if rest.size > max_shown_bytes { shown.extend("...") }
  shown
}
