// Decides how long to pause before each restart of the consumer.

// The pause doubles for as long as nothing is delivered.
const shortest_pause = 50ms
const longest_pause = 5s

// Each bad line of a fade takes eleven restarts, and may hold up a good one for only a second.
const hurried_pause = 5ms

pub type Pace { pause: Duration = shortest_pause, hurried_restarts: Size = 0 }

pub fn Pace.new() -> Pace { Pace {} }

pub fn Pace.reset(edit self) { @pause = shortest_pause }

// Makes the next few restarts quick. The later ones go on as if those had never been.
pub fn Pace.hurry(edit self, restarts: Size) { @hurried_restarts = restarts }

pub fn Pace.next_pause(edit self) -> Duration {
  if @hurried_restarts > 0 {
    @hurried_restarts -= 1
    return hurried_pause
  }

  replace(edit @pause, min(@pause * 2, longest_pause))
}

test "a hurry doesn't undo the slowing down" {
  var pace = Pace.new()
  expect List.filled_by(9, _ => pace.next_pause().ms())
    == [50, 100, 200, 400, 800, 1600, 3200, 5000, 5000]
  pace.hurry(2)
  expect List.filled_by(3, _ => pace.next_pause().ms()) == [5, 5, 5000]
}
