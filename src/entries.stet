// What the relay delivers, and how that's written as a line.

// Records are numbered from 1, and the numbers carry on from one run of the relay to the next.
pub type Number = Int where 1 <= it

// Why some numbers have no record.
pub table Loss | word: Str {
  crash        | "crash"
  disk_full    | "disk-full"
  damaged      | "damaged"
  torn         | "torn"
  too_long     | "too-long"
  set_aside    | "set-aside"
}

pub type Content = record(text: List<u8>) | gap(reason: Loss)

// One record, or a range of numbers that were lost for one reason.
pub data Entry { first: Number, last: Number, content: Content }
  where first <= last, content is :gap(_) or first == last

pub fn record(number: Number, take text: List<u8>) -> Entry {
  Entry { first: number, last: number, content: :record(text) }
}

pub fn gap(first: Number, last: Number, reason: Loss) -> Entry {
  require first <= last

  Entry { first, last, content: :gap(reason) }
}

// Adds the entry's line, with its newline.
pub fn Entry.write(self, edit out: List<u8>) {
  match @content {
    :record(text) => {
      out.extend("record {@first} ")
      out.extend(text)
    }
    :gap(reason) => out.extend("gap {@first} {@last} {reason.word}")
  }

  out.push('\n')
}

fn line_of(entry: Entry) -> List<u8> {
  var line = List<u8>()
  entry.write(edit line)
  line
}

expect line_of(record(7, "alt=120 m".bytes)) == "record 7 alt=120 m\n".bytes
expect line_of(gap(8, 20, :disk_full)) == "gap 8 20 disk-full\n".bytes
