// Shows lines as in "a b torn:c".
pub fn in_brief(lines: [Line]) -> Text {
  lines
    .map(line => match line {
      :whole(text) => "{text.utf8_lossy()}"
      :torn(text) => "torn:{text.utf8_lossy()}"
      :too_long => "too-long"
    })
    .join(" ")
}

fn whole(text: Str) -> Line { :whole(copy text.bytes) }
fn torn(text: Str) -> Line { :torn(copy text.bytes) }

test "a line keeps every byte but its newline" {
  var splitter = Splitter.new(9)
  expect splitter.push(concat(["a\r\n\n", [0, 255], "\n"]))
    == [whole("a\r"), whole(""), :whole([0, 255])]
}

test "a line that one writer left unfinished isn't joined to the next writer's" {
  var splitter = Splitter.new(9)
  expect splitter.push("a\nb") == [whole("a")]
  expect splitter.finish() == torn("b")
  expect splitter.push("c\n") == [whole("c")]
  expect splitter.finish() is none
}

type Byte = letter | newline

test "the lines don't depend on where the reads end" (chunks: List<List<Byte>>) {
  var splitter = Splitter.new(3), lines = List<Line>(), stream = ""
  for chunk in chunks {
    text = chunk.map(byte => if byte is :letter { "x" } else { "\n" }).join("")
    stream.add(text)
    lines.append(splitter.push(text))
  }

  var parts = stream.split('\n').list()
  rest = parts.pop() else panic("a split has at least one part")
  expect lines == parts.map(part => if part.size > 3 { Line.too_long } else { whole(part) })
  match splitter.finish() {
    none => expect rest == ""
    some(line) => expect line == if rest.size > 3 { :too_long } else { torn(rest) }
  }
}
