// Returns the lines that these reads give, in brief. An empty read is a writer leaving.
fn Framer.read_all(edit self, reads: [Str]) -> Text {
  lines.in_brief(reads.flat_map(text => @push(Chunk {
    bytes: copy text.bytes,
    is_last: text == "",
  })))
}

type Ending = clean | mid_line | crash_under_a_writer | broken_pipe

fn resume_after(ending: Ending) -> Framer {
  handover = Handover {
    may_end_mid_line: ending is :mid_line,
    follows_broken_pipe: ending is :broken_pipe,
  }

  Framer.resume(9, handover, writer_may_have_outlived_crash: ending is :crash_under_a_writer)
}

test "a stream that may lack its start has a torn first line" {
  ending = each(Ending.all)
  var framer = resume_after(ending)
  expect framer.read_all(["a", "\nb\n"]) == if ending is :clean { "a b" } else { "torn:a b" }
}

test "a writer that leaves in silence only settles the doubt over its own line" {
  ending = each(Ending.all)
  var framer = resume_after(ending)
  expect framer.read_all(["", "a\nb\n"])
    == if ending is :clean | :mid_line { "a b" } else { "torn:a b" }
}

test "a line that's unfinished or too long settles every doubt" {
  var framer = resume_after(each(Ending.all))
  (reads, expected) =
    each<(List<Str>, Str)>((["a", "", "b\n"], "torn:a b"), (["0123456789\nb\n"], "too-long b"))
  expect framer.read_all(reads) == expected
}

test "a writer that has split a line worries a crash, but not a stop between lines" {
  var framer = Framer.new(9)
  expect framer.read_all(["a"]) == ""
  expect framer.may_crash_mid_line() and framer.may_stop_mid_line()
  expect framer.read_all(["\n"]) == "a"
  expect framer.may_crash_mid_line() and not framer.may_stop_mid_line()
}
