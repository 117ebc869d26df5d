// Rows of 100 bytes each.
fn numbered(first: Int, last: Int) -> List<Row> {
  List.filled_by(last - first + 1, at => {
    Row { number: first + at, bytes: "{first + at} ".pad_end(99, 'x').bytes + "\n".bytes }
  })
}

fn Unprinted.write(edit self, most: Int, edit printed: List<u8>) {
  expect @current.size <= 4096
  count = min(most, @current.size)
  printed.extend(@current[..count])
  @advance(count)
}

// Prints the rest, and returns the numbers of all that were printed, which have to be whole.
fn Unprinted.finish(edit self, take printed: List<u8> = []) -> List<Int> {
  while not @is_empty() { @write(4096, edit printed) }
  printed.chunks(100).map(row => {
    number = row.cut(' ').0.to_int() else panic("a row starts with its number")
    expect row == numbered(number, number)[0].bytes
    number
  })
}

fn from_to(first: Int, last: Int) -> List<Int> {
  List.filled_by(last - first + 1, at => first + at)
}

test "rows are left out once they've waited a second, except for the newest" {
  start = Clock.monotonic()
  var unprinted = Unprinted.new()
  unprinted.add(numbered(1, 2000), start)
  wait = each(999ms, 1s, 1h)
  unprinted.drop_stale(start + wait)

  // The first piece may have been begun, and 17 more make up 64K.
  expect unprinted.finish()
    == if wait < 1s { from_to(1, 2000) } else { from_to(1, 40) + from_to(1321, 2000) }
}

test "a long pause loses nothing from a slow feed" {
  start = Clock.monotonic()
  var unprinted = Unprinted.new()
  for number in 1..=600 {
    unprinted.add(numbered(number, number), start + 1s * number)
    unprinted.drop_stale(start + 1s * number)
  }

  expect unprinted.finish() == from_to(1, 600)
}

test "a flood is cut to 16M at once" {
  now = Clock.monotonic()
  var unprinted = Unprinted.new()
  rows = numbered(1, 1000)
  for _ in 0..200 { unprinted.add(rows, now) }
  unprinted.drop_stale(now)
  expect 16 << 20 <= unprinted.bytes < (16 << 20) + 4096
}

type Step = add(u8) | write(u16) | stall

test "however the output takes them, rows are whole and in order, up to the newest" (
  steps: List<Step>,
) {
  var unprinted = Unprinted.new(), now = Clock.monotonic(), printed = List<u8>(), last = 0
  for step in steps.first_items(12) {
    match step {
      :add(count) => {
        unprinted.add(numbered(last + 1, last + Int(count) * 4), now)
        last += Int(count) * 4
      }
      :write(most) => unprinted.write(most % 5000, edit printed)
      :stall => {
        now += 600ms
        unprinted.drop_stale(now)
      }
    }
  }

  numbers = unprinted.finish(printed)
  for at in 1..numbers.size { expect numbers[at - 1] < numbers[at] }
  expect numbers.last_items(600) == from_to(1, last).last_items(600)
}
