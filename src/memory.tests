test "it's full at its limit, and has room again once entries are released" {
  var memory = Memory.new(200, next_number: 5)
  expect memory.has_room_for(List.filled(500, u8(0)))
  for _ in 0..3 { memory.add_record("ab".bytes) }
  expect not memory.has_room_for("")
  memory.release_through(5)
  expect memory.has_room_for("abcd") and not memory.has_room_for("abcde")
}

test "a long run of losses is one gap" {
  var memory = Memory.new(200, next_number: 1)
  for _ in 0..1000 { memory.add_gap(1, :disk_full) }
  memory.add_gap(1, :torn)
  expect memory.waiting.map(entry => entry)
    == [entries.gap(1, 1000, :disk_full), entries.gap(1001, 1001, :torn)]
}

type Step = record(u8) | torn | crash | release(u8)

test "each number that's waiting is found as it was added" (steps: List<Step>) {
  var memory = Memory.new(1000, next_number: 1), model = List<entries.Content>(), released = 0
  for step in steps {
    match step {
      :record(byte) => {
        memory.add_record([byte])
        model.push(:record([byte]))
      }
      :torn => {
        memory.add_gap(1, :torn)
        model.push(:gap(:torn))
      }
      :crash => {
        memory.add_gap(3, :crash)
        model.grow_by(3, :gap(:crash))
      }
      :release(count) => {
        released = min(released + Int(count) % 4, model.size)
        memory.release_through(released)
      }
    }
  }

  for at in released..model.size { expect memory.find(at + 1)?.content == model[at] }
  expect memory.find(model.size + 1) is none
}
