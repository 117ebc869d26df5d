// Decides how long to pause before each restart of the consumer.
import ./evidence

// The pause doubles for as long as nothing is delivered.
const shortest_pause = 50ms
const longest_pause = 5s

// A bad witness wipes out the evidence, so trying the next takes the lone failures again, and a
// comparison.
pub const restarts_per_witness = evidence.failures_before_comparison + 1

// One process takes the gap for the record that was set aside, and the others fail on the next.
pub const restarts_per_suspect = 1 + evidence.failures_to_blame

// Each bad line of a fade is tried as a witness and then as the suspect, and all those restarts may
// hold up a good line for only a second.
const hurried_pause = 5ms

// NOTES.md gives these counts, and README.md gives their sum.
expect (restarts_per_witness, restarts_per_suspect) == (3, 8)

pub type Pace { pause: Duration = shortest_pause, hurried_restarts: Size = 0 }

pub fn Pace.new() -> Pace { Pace {} }

pub fn Pace.reset(edit self) { @pause = shortest_pause }

// Makes the next few restarts quick. The later ones go on as if those had never been.
pub fn Pace.hurry(edit self, restarts: Size) { @hurried_restarts = restarts }

pub fn Pace.next_pause(edit self) -> Duration {
  if @hurried_restarts > 0 {
    @hurried_restarts -= 1
    return hurried_pause
  }

  replace(edit @pause, min(@pause * 2, longest_pause))
}

test "a hurry doesn't undo the slowing down" {
  var pace = Pace.new()
  expect List.filled_by(9, _ => pace.next_pause().ms())
    == [50, 100, 200, 400, 800, 1600, 3200, 5000, 5000]
  pace.hurry(2)
  expect List.filled_by(3, _ => pace.next_pause().ms()) == [5, 5, 5000]
}
