fn shown(text: [u8]) -> Text { format(7, text).into_text() else panic("a row is ASCII") }

expect shown("alt=120") == "7 alt=120\n"
expect shown("") == "7 \n" and shown("\r") == "7 \n" and shown(" ~") == "7  ~\n"
expect shown("alt=5\r") == "7 alt=5\n" and shown("x\r\r") == "7 x?\n" and shown("\rx") == "7 ?x\n"
expect shown(concat(["a\tb", [27], "[2J", [255]])) == "7 a?b?[2J?\n"
expect shown([0, 31, 127, 128]) == "7 ????\n" and shown("é") == "7 ??\n"

test "a row is cut just if more than 200 bytes remain" {
  most = "x".repeat(200)
  end = each("", "\r")
  expect shown(most + end) == "7 {most}\n"
  expect shown(most + each("x", "\t", "x".repeat(4000)) + end) == "7 {most}...\n"
  expect shown(most + "\r\r") == "7 {most}...\n"
}

fn Rows.take_text(edit self) -> Text {
  @take_allowed().flat_map(row => row.bytes).into_text() else panic("a row is ASCII")
}

test "a line that isn't whole has no row, and its number is skipped" {
  var rows = Rows.new(1001)
  rows.allow_through(2000)
  rows.add([:whole("a".bytes), :too_long, :whole([])])
  rows.add([:torn("b".bytes), :whole("c".bytes)])
  expect rows.take_text() == "1001 a\n1003 \n1005 c\n"
  expect rows.take_text() == ""
}

test "a row is held until its number is allowed" {
  var rows = Rows.new(1)
  rows.add([:whole("a".bytes), :whole("b".bytes), :whole("c".bytes)])
  expect not rows.has_allowed() and rows.take_text() == ""
  rows.allow_through(2)
  expect rows.has_allowed() and rows.take_text() == "1 a\n2 b\n"
  rows.allow_through(3)
  expect rows.take_text() == "3 c\n"
}
