// A user's program, with claims of its own about its own samples and blends. test/importer.sh
// proves it from outside the package.
import delayline { Blend, Delay, DelayLine, Mixer }

data Order { customer: Text, quantities: List<Int> }

fn text_from_a_step_ago(a: Text, b: Text) -> Text {
  claim succeeds and result == a

  var line = DelayLine<Text>.new("")
  line.add_tap("lag", 1)
  line.push(a)
  line.push(b)
  line.read("lag")
}

fn first_in_a_block(silence: Order, orders: [Order]) -> Order {
  require orders.size >= 2
  claim succeeds and result == orders[0]

  var line = DelayLine<Order>.new(silence)
  line.add_tap("lag", 1)
  line.process(orders)["lag"][1]
}

fn echo_of(frame: List<Int>) -> List<Int> {
  claim succeeds and result == frame

  var line = DelayLine<List<Int>>.new([])
  line.add_feedback_tap("echo", 1)
  line.push(frame)
  line.read_next("echo")
}

fn older_text(near: [Text], _position: F64) -> Text { near[0] }

fn text_through_a_blend(a: Text, b: Text) -> Text {
  claim succeeds and result == a

  var line = DelayLine<Text>.new("")
  line.add_tap("between", 0.5, Blend { older: 1, newer: 1, mix: older_text })
  line.push(a)
  line.push(b)
  line.read("between")
}

fn text_through_a_new_blend(a: Text, b: Text) -> Text {
  claim succeeds and result == a

  var line = DelayLine<Text>.new("")
  line.add_tap("between", 0.25, Blend.nearest())
  line.push(a)
  line.push(b)
  line.set_blend("between", Blend { older: 1, newer: 1, mix: older_text })
  line.read("between")
}

fn new_text(_from: Text, to: Text, _share: F64) -> Text { to }

fn text_through_a_mixer(a: Text, b: Text) -> Text {
  claim succeeds and result == a

  var line = DelayLine<Text>.new("", 1)
  line.add_tap("fading", 0)
  line.push(a)
  line.fade("fading", to: 1, steps: 2, mixer: Mixer { mix: new_text })
  line.push(b)
  line.read("fading")
}

// Whatever is asked of another tap or of the history, and whether or not it's refused.
fn level_after_changes(level: F32, delay: Delay, size: Size) -> F32 {
  claim succeeds and identical(result, level)

  var line = DelayLine<F32>.new(0.0)
  line.add_tap("level", 0)
  line.push(level)
  line.add_tap("other", delay, Blend.linear()) catch _ {}
  line.jump("other", to: 0.5) catch _ {}
  line.resize(size) catch _ {}
  line.read("level")
}

fn main() {
  order = Order { customer: "Ann", quantities: [2] }
  Console.print(text_from_a_step_ago("a", "b"))
  Console.print("{first_in_a_block(order, [order, order])}")
  Console.print("{echo_of([1, 2])}")
  Console.print(text_through_a_blend("a", "b"))
  Console.print(text_through_a_new_blend("a", "b"))
  Console.print(text_through_a_mixer("a", "b"))
  Console.print("{level_after_changes(0.5, 2, 4)}")
}
