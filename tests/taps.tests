import delayline { Delay, DelayLine, DelayRange, Reason, Refusal }
import ./helpers { needs_discarded, needs_future, ramp_line, refused }

test "a whole delay gives the sample from that many steps ago" (samples: List<Int>, steps: u8) {
  var line = DelayLine.new(-1)
  line.add_tap("lag", Delay(steps % 8))
  expect line.read("lag") == -1
  for at, sample in samples {
    line.push(sample)
    expect line.read("lag") == (samples.get(at - Int(steps % 8)) else -1)
  }
}

test "samples needn't be numbers" {
  var line = DelayLine<Text>.new("closed")
  line.add_tap("today", 0)
  line.add_tap("yesterday", 1)
  line.push("rain")
  expect line.read("today") == "rain" and line.read("yesterday") == "closed"
  line.push("sun")
  expect line.read("today") == "sun" and line.read("yesterday") == "rain"
}

test "the history grows to fit the longest tap" {
  var line = DelayLine.new(0.0)
  line.add_tap("long", 9)
  line.add_tap("short", 2)
  expect line.history_size() == 10
}

test "a negative delay is refused" {
  var line = DelayLine.new(0.0)
  expect line.add_tap("early", -1) fails needs_future("early", shortest: 0)
}

test "a late tap can reach what was kept, and no further" {
  var line = ramp_line(20, history: 5)
  expect line.add_tap("late", 5) fails needs_discarded("late", 0, 4)
  expect line.history_size() == 5
  line.add_tap("late", 4)
  expect line.read("late") == 16.0
}

test "a late tap can have any delay while nothing has been discarded" {
  var line = ramp_line(5, history: 5)
  line.add_tap("late", 7)
  for expected in [0.0, 0.0, 1.0, 2.0] {
    line.push(9.0)
    expect line.read("late") == expected
  }
}

test "a fractional delay is refused without a blend" {
  var line = DelayLine.new(0.0)
  expect line.add_tap("half", 0.5) fails refused("half", :needs_blend)
}

test "a name belongs to one tap until that's removed" {
  var line = ramp_line(9, history: 5)
  line.add_tap("a", 1)
  expect line.add_tap("a", 2) fails refused("a", :name_in_use)
  expect line.read("a") == 8.0
  expect line.has_tap("a")
  line.remove_tap("a")
  expect not line.has_tap("a")
  expect line.read("a") fails refused("a", :unknown_tap)
  expect line.remove_tap("a") fails refused("a", :unknown_tap)
  line.add_tap("a", 2)
  expect line.read("a") == 7.0
}

test "a refusal's message gives the range" {
  refusal = Refusal {
    tap: "echo",
    reason: :needs_discarded(DelayRange { shortest: 1, longest: 4 }),
  }

  expect "{refusal}" == `tap "echo" would need a discarded sample: delays from 1 to 4 are allowed`
  expect "{DelayRange { shortest: 2, longest: none }}" == "delays of 2 or more are allowed"
  expect "{DelayRange { shortest: 1, longest: 0 }}"
    == "no delay is allowed until more history is kept"
}

fn message(reason: Reason) -> Text { "{Refusal { tap: "a", reason }}" }

test "each other refusal's message says what's wrong" {
  expect message(:unknown_tap) == `tap "a" doesn't exist`
  expect message(:name_in_use) == `tap "a" already exists`
  expect message(:needs_blend) == `tap "a" needs a blend to read between samples`
  expect message(:fading(4)) == `tap "a" can't glide until its fades end, in 4 steps`
  expect message(:needs_future(DelayRange { shortest: 1, longest: 4 }))
    == `tap "a" would need a future sample: delays from 1 to 4 are allowed`
}

fn reads_back<T: Float>(sample: T) -> T {
  var line = DelayLine<T>.new(0.0)
  line.add_tap("a", 1)
  line.push(sample)
  line.push(0.0)
  line.read("a")
}

test "even the smallest float isn't altered" {
  expect reads_back(F64.from_bits(1)).bits() == 1
  expect reads_back(F32.from_bits(1)).bits() == 1
}
