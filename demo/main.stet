// Three uses of a delay line: an echo, a forecast and a pipe whose flow slows down.
import delayline { Blend, DelayLine }

// Feeds each sample back at half its strength, four steps later.
fn echo(input: [F64]) -> List<F64> {
  var line = DelayLine.new(0.0), output = List<F64>()
  line.add_feedback_tap("echo", 4)
  while output.size < input.size {
    done = output.size
    size = line.safe_block(at_most: input.size - done)
    for at, echoed in line.read_ahead("echo", size) { output.push(input[done + at] + 0.5 * echoed) }
    line.push_block(output[done..])
  }

  output
}

// Expects each of the next few days to sell what the same day did last week.
fn forecast(daily_sales: [Int], days: Size) -> List<Int> {
  var line = DelayLine.new(0)
  line.add_tap("last week", 7)
  line.push_block(daily_sales)
  line.read_ahead("last week", days)
}

// Water takes 2 steps to cross a pipe, and then the flow slows until it takes 4.5.
fn print_pipe() {
  var pipe = DelayLine.new(20.0)
  pipe.add_tap("outlet", 2, Blend.linear())
  pipe.glide("outlet", to: 4.5, steps: 5)
  for inlet in [30.0, 40.0, 50.0, 60.0, 70.0, 80.0, 90.0] {
    pipe.push(inlet)
    delay = F64(pipe.delay("outlet"))
    Console.print("  in at {inlet} degrees, out at {pipe.read("outlet")}, {delay} steps later")
  }

  pipe.add_tap("far sensor", 12) catch refusal { Console.print("  {refusal}") }
}

fn main() {
  Console.print("A clap and its echoes: {echo([8.0] + List.filled(12, 0.0))}")
  Console.print("The next three days' sales: {forecast([9, 12, 15, 11, 14, 20, 31, 28], 3)}")
  Console.print("A pipe:")
  print_pipe()
}
