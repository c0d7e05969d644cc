// Four uses of a delay line: an echo, an echo with a knob for its time, a forecast and a pipe whose
// flow slows down.
import delayline { Blend, Delay, DelayLine, Mixer }

// Feeds each sample back at half its strength, four steps later.
fn echo(input: [F64]) -> List<F64> {
  var line = DelayLine.new(0.0)
  line.add_feedback_tap("echo", 4)
  play(edit line, input)
}

// Adds half of the tap "echo" to each sample, and pushes the sum.
fn play(edit line: DelayLine<F64>, input: [F64]) -> List<F64> {
  var output = List<F64>()
  while output.size < input.size {
    done = output.size
    size = line.safe_block(at_most: input.size - done)
    for at, echoed in line.read_ahead("echo", size) { output.push(input[done + at] + 0.5 * echoed) }
    line.push_block(output[done..])
  }

  output
}

// Turns an echo's time from 2 steps to 5, faster than it can fade. The fade to 3 is under way by
// the next turn, so it finishes. The one to 4 is still waiting at the last turn, so it's never
// heard.
fn print_knob() {
  var line = DelayLine.new(0.0, history: 6)
  line.add_feedback_tap("echo", 2)
  Console.print("  at 2: {play(edit line, [64.0, 0.0, 0.0])}")
  for (knob, steps) in [(3, 1), (4, 1), (5, 10)] {
    line.fade("echo", to: Delay(knob), steps: 4, mixer: Mixer.straight())
    wait = line.steps_to_rest("echo")
    output = play(edit line, List.filled(steps, 0.0))
    Console.print("  turned to {knob}, which is {wait} steps away: {output}")
  }
}

// Expects each of the next few days to sell what the same day did last week.
fn forecast(daily_sales: [Int], days: Size) -> List<Int> {
  var line = DelayLine.new(0)
  line.add_tap("last week", 7)
  line.push_block(daily_sales)
  line.read_ahead("last week", days)
}

// Water takes 2 steps to cross a pipe, and then the flow slows until it takes 4.5.
fn print_pipe() {
  var pipe = DelayLine.new(20.0)
  pipe.add_tap("outlet", 2, Blend.linear())
  pipe.glide("outlet", to: 4.5, steps: 5)
  for inlet in [30.0, 40.0, 50.0, 60.0, 70.0, 80.0, 90.0] {
    pipe.push(inlet)
    delay = F64(pipe.delay("outlet"))
    Console.print("  in at {inlet} degrees, out at {pipe.read("outlet")}, {delay} steps later")
  }

  pipe.add_tap("far sensor", 12) catch refusal { Console.print("  {refusal}") }
}

fn main() {
  Console.print("A clap and its echoes: {echo([8.0] + List.filled(12, 0.0))}")
  Console.print("An echo with a knob:")
  print_knob()
  Console.print("The next three days' sales: {forecast([9, 12, 15, 11, 14, 20, 31, 28], 3)}")
  Console.print("A pipe:")
  print_pipe()
}
