// Prints each line of standard input as a numbered record.
import io
import system
import ./entries
import ./lines { Splitter }

fn main() {
  var splitter = Splitter.new(system.no_limit), number = 1
  for line in splitter.push(io.read_stdin()) {
    var out = List<u8>()
    if line is :whole(text) { entries.record(number, text).write(edit out) }
    io.write_stdout(out)
    number += 1
  }
}
