// What the relay delivers, and how that's written as a line.

// Records are numbered from 1, and the numbers carry on from one run of the relay to the next.
pub type Number = Int where 1 <= it

// Why some numbers have no record.
pub table Loss | word: Str {
  crash        | "crash"
  disk_full    | "disk-full"
  damaged      | "damaged"
  torn         | "torn"
  too_long     | "too-long"
  set_aside    | "set-aside"
}

pub type Content = record(text: List<u8>) | gap(reason: Loss)

// One record, or a range of numbers that were lost for one reason.
pub data Entry { first: Number, last: Number, content: Content }
  where first <= last, content is :gap(_) or first == last

pub fn record(number: Number, take text: List<u8>) -> Entry {
  Entry { first: number, last: number, content: :record(text) }
}

pub fn gap(first: Number, last: Number, reason: Loss) -> Entry {
  require first <= last

  Entry { first, last, content: :gap(reason) }
}

// Whether it's a record that isn't blank.
pub fn Entry.has_text(self) -> Bool {
  @content is :record(text) and text.any(byte => byte is not ' ' | '\t' | '\r')
}

// Adds the entry's line, with its newline.
pub fn Entry.write(self, edit out: List<u8>) {
  match @content {
    :record(text) => {
      out.extend("record {@first} ")
      out.extend(text)
    }
    :gap(reason) => out.extend("gap {@first} {@last} {reason.word}")
  }

  out.push('\n')
}

// Adds a line that asks the consumer to try a record without keeping it.
pub fn Entry.write_probe(self, edit out: List<u8>) {
  :record(text) = @content else panic("only a record is probed")
  out.extend(concat(["probe {@first} ", text, "\n"]))
}

// Reads what `write` wrote, without the newline.
pub fn parse(line: [u8]) -> Entry? {
  (kind, some(fields)) = line.cut(' ') else return none
  (digits, some(rest)) = fields.cut(' ') else return none
  first = try parse_number(digits)
  if kind == "record".bytes { return record(first, rest) }

  (last_digits, some(word)) = rest.cut(' ') else return none
  last = try parse_number(last_digits)
  reason = try Loss.all.first_where(loss => loss.word.bytes == word)
  if kind == "gap".bytes and first <= last { gap(first, last, reason) } else { none }
}

// No feed gets anywhere near 2^62, so a larger number is damage, and would overflow.
pub fn parse_number(digits: [u8]) -> Number? {
  number = try digits.parse_digits(10)
  if 1 <= number <= 1 << 62 { number } else { none }
}

fn line_of(entry: Entry) -> List<u8> {
  var line = List<u8>()
  entry.write(edit line)
  line
}

expect line_of(record(7, "alt=120 m".bytes)) == "record 7 alt=120 m\n".bytes
expect line_of(gap(8, 20, :disk_full)) == "gap 8 20 disk-full\n".bytes

test "an entry reads back as it was written" (number: u32, text: List<u8>, reason: Loss) {
  first = Int(number) + 1
  for entry in [record(first, text), gap(first, first + text.size, reason)] {
    line = line_of(entry)
    expect parse(line[..line.size - 1]) == entry
  }
}
