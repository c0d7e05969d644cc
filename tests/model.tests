// Compares the package with a slow model, which keeps every sample, lists each delay that a glide
// or a fade will read, and finds what's allowed by trying it. It shares no code with the package.
import delayline { Blend, Delay, DelayLine, DelayRange, Mixer, Reason, Refusal }
import random
import ./exact { follows_polynomial, one, polynomial_at }
import ./helpers { refusal_of, refused }

// The model's samples are integers, which are all different from each other and from this.
const silence = 6000

type Kind = nearest | linear | cubic | described(Int, Int)

// Push number `push` of a fade to the delay `to`, by one of two mixers.
data Mix { to: Int, push: Int, steps: Int, is_straight: Bool }

// What a tap should read: one sample, a mix of several at a position in billionths, or a fade's mix
// of an old and a new reading.
type Reading = sample(Int) | mixed(List<Int>, Int) | faded(Reading, Reading, Mix)

// How the model's samples, blends and readings correspond to those of a line of T.
data Subject<T> {
  kinds: List<Kind>,
  sample: fn(Int) -> T,
  blend: fn(Kind) -> Blend<T>,
  is_mix_of: fn(T, [Int], Int) -> Bool,
  mixer: fn(Bool) -> Mixer<T>,
  is_fade_of: fn(T, Reading, Reading, Mix) -> Bool,
}

fn Subject.agrees<T: Equal>(self, values: [T], readings: [Reading]) -> Bool {
  if values.size != readings.size { return false }
  for at, reading in readings {
    is_right = match reading {
      :sample(n) => values[at] == @sample(n)
      :mixed(near, position) => @is_mix_of(values[at], near, position)
      :faded(from, to, mix) => @is_fade_of(values[at], from, to, mix)
    }

    if not is_right { return false }
  }

  true
}

// What a tap reads at one step. Delays are in billionths of a step.
data Stage { delay: Int, mix: Mix? = none }

fn Stage.delays(self) -> List<Int> {
  if @mix is some(mix) { [@delay, mix.to] } else { [@delay] }
}

// `stages` has the stage now, and after each later push until it rests.
data ModelTap { stages: List<Stage>, kind: Kind?, feeds_back: Bool, is_fading: Bool = false }

fn ModelTap.delays(self) -> List<Int> { @stages.flat_map(stage => stage.delays()) }

fn ModelTap.has_fade(self) -> Bool { @is_fading and @stages.size > 1 }

// The first `lost` samples have been discarded.
data Model {
  samples: List<Int> = [],
  lost: Int = 0,
  history: Int = 0,
  taps: Map<Text, ModelTap> = Map(),
}

// How many steps ago the oldest and the newest of a blend's samples may have been pushed.
fn ModelTap.ages(self, delay: Int) -> (Int, Int) {
  (older, newer) = match @kind {
    some(:described(before, after)) => (before, after)
    some(:cubic) => (2, 2)
    else => (1, 1)
  }

  (delay.ceil_div(one) + older - 1, delay.floor_div(one) - newer + 1)
}

fn ModelTap.history_needed(self) -> Int { @delays().map(delay => @ages(delay).0 + 1).max() else 0 }

fn ModelTap.steps_ahead(self, at_most: Int) -> Int {
  for step in 1..=at_most {
    for delay in @stages[min(step, @stages.size - 1)].delays() {
      newest = if delay % one == 0 { delay / one } else { @ages(delay).1 }
      if newest < step { return step - 1 }
    }
  }

  at_most
}

fn Model.ago(self, age: Int) -> Int {
  index = @samples.size - 1 - age
  expect age >= 0 and (@lost == 0 or index >= @lost)
  @samples.get(index) else silence
}

fn Model.read(self, name: Str) -> Reading {
  stage = @taps[name].stages[0]
  mix = stage.mix else return @read_at(name, stage.delay)
  :faded(@read_at(name, stage.delay), @read_at(name, mix.to), mix)
}

fn Model.read_at(self, name: Str, delay: Int) -> Reading {
  if delay % one == 0 { return :sample(@ago(delay / one)) }
  if @taps[name].kind is some(:nearest) { return :sample(@ago((delay + one / 2) / one)) }
  (oldest, newest) = @taps[name].ages(delay)
  near = List.filled_by(oldest - newest + 1, i => @ago(oldest - i))
  :mixed(near, one - delay % one)
}

fn Model.push(edit self) -> Int {
  // These lie on no smooth curve, and don't repeat within a run.
  sample = (@samples.size + 100).pow(3) % 10_007 - 5003
  @samples.push(sample)
  if @samples.size - @lost > @history { @lost += 1 }
  for name in @taps.keys() {
    if @taps[name].stages.size > 1 { @taps[name].stages.remove(0) }
  }

  sample
}

fn Model.needs_future(self, tap: ModelTap) -> Bool {
  tap.delays().any(delay => tap.ages(delay).1 < Int(tap.feeds_back))
}

fn Model.needs_discarded(self, tap: ModelTap) -> Bool {
  for step, stage in tap.stages {
    for delay in stage.delays() {
      if @lost > 0 and @samples.size + step - 1 - tap.ages(delay).0 < @lost { return true }
    }
  }

  false
}

// Returns the tap as it would be on its way to a delay.
fn ModelTap.gliding(self, to: Int, steps: Int) -> ModelTap {
  delays =
    List.filled_by(steps, step => { @stages[0].delay + (to - @stages[0].delay) * step / steps })

  ModelTap { ..self, stages: (delays + [to]).map(delay => Stage { delay }), is_fading: false }
}

// Returns the tap as it would be with a new fade. All that's left of what it had is the rest of a
// fade that's under way, up to its last push.
fn ModelTap.fading(self, to: Int, steps: Int, is_straight: Bool) -> ModelTap {
  if steps == 0 { return @gliding(to, 0) }
  last = @stages.find_where(stage => stage.mix is none) else panic("every fade ends")
  var stages = copy @stages[..last + 1]
  from = stages[last].delay
  if to != from {
    for push in 1..steps {
      stages.push(Stage { delay: from, mix: Mix { to, push, steps, is_straight } })
    }

    stages.push(Stage { delay: to })
  }

  ModelTap { ..self, stages, is_fading: true }
}

// A glide or a fade, with its steps. A fade also says whether its mixer is the straight one.
type Move = glide(Int) | fade(Int, Bool)

fn ModelTap.moved(self, to: Int, move: Move) -> ModelTap {
  match move {
    :glide(steps) => @gliding(to, steps)
    :fade(steps, is_straight) => @fading(to, steps, is_straight)
  }
}

fn ModelTap.glide_refusal(self) -> Reason? {
  if @kind is none { return :needs_blend }
  if @has_fade() { :fading(@stages.size - 1) } else { none }
}

fn Model.allowed(self, tap: ModelTap, move: Move) -> DelayRange {
  var shortest = -1, longest = @samples.size + tap.moved(-one, move).stages.size
  while @needs_future(tap.moved(shortest * one, move)) { shortest += 1 }
  while @needs_discarded(tap.moved(longest * one, move)) { longest -= 1 }
  DelayRange { shortest, longest: if @lost == 0 { none } else { longest } }
}

fn Model.place(edit self, name: Str, tap: ModelTap, to: Int, move: Move) -> Reason? {
  if move is :glide(steps) and steps > 0 and tap.glide_refusal() is some(reason) { return reason }

  moved = tap.moved(to, move)
  if @needs_future(moved) { return :needs_future(@allowed(tap, move)) }
  if @needs_discarded(moved) { return :needs_discarded(@allowed(tap, move)) }
  if tap.kind is none and to % one != 0 { return :needs_blend }
  @history = max(@history, moved.history_needed())
  @taps[name] = moved
  none
}

// The range for a delay that's first read this many steps from now.
fn Model.allowed_in(self, tap: ModelTap, steps: Int) -> DelayRange {
  later = Model { ..self, samples: @samples + List.filled(steps, 0) }
  later.allowed(tap, :glide(0))
}

fn Model.set_blend(edit self, name: Str, kind: Kind) -> Refusal? {
  if not @taps.has(name) { return Refusal { tap: name, reason: :unknown_tap } }
  tap = ModelTap { ..@taps[name], kind }
  if @needs_future(tap) or @needs_discarded(tap) { return @blend_refusal(name, tap) }
  @history = max(@history, tap.history_needed())
  @taps[name] = tap
  none
}

// A refusal is never about the middle of a glide.
fn Model.blend_refusal(self, name: Str, tap: ModelTap) -> Refusal {
  for step, stage in tap.stages {
    if not tap.is_fading and 0 < step < tap.stages.size - 1 { continue }
    range = @allowed_in(tap, step)
    for delay in stage.delays() {
      if delay < range.shortest * one {
        return Refusal { tap: name, reason: :needs_future(range), delay: Delay.units(delay) }
      }

      if range.longest is some(longest) and delay > longest * one {
        return Refusal { tap: name, reason: :needs_discarded(range), delay: Delay.units(delay) }
      }
    }
  }

  panic("a glide that fits at both ends fits all the way")
}

// This is for the calls whose refusals name no delay.
fn reason_refused(call: fn() fails Refusal) -> Reason? {
  refusal = try refusal_of(call)
  expect refusal.delay is none
  refusal.reason
}

// Most delays are whole or very nearly so, since that's where the rules change.
fn any_delay(edit rng: random.Rng) -> Int {
  fractions = [0, 0, 0, 1, one - 1, one / 2, rng.below(one)]
  (rng.below(16) - 1) * one + fractions[rng.below(fractions.size)]
}

fn Subject.add_tap<T: Copy + Owned>(
  self,
  edit line: DelayLine<T>,
  edit model: Model,
  name: Str,
  edit rng: random.Rng,
) {
  kind = if rng.below(4) == 0 { none } else { some(@kinds[rng.below(@kinds.size)]) }
  blend = kind.map(chosen => @blend(chosen))
  tap = ModelTap { stages: [], kind, feeds_back: rng.below(2) == 0 }
  to = any_delay(edit rng)
  reason = reason_refused(() => if tap.feeds_back {
    line.add_feedback_tap(name, Delay.units(to), blend)
  } else {
    line.add_tap(name, Delay.units(to), blend)
  })

  expect reason
    == if model.taps.has(name) { :name_in_use } else { model.place(name, tap, to, :glide(0)) }
}

fn glide<T: Copy + Owned>(
  edit line: DelayLine<T>,
  edit model: Model,
  name: Str,
  edit rng: random.Rng,
) {
  to = any_delay(edit rng)
  is_jump = rng.below(4) == 0
  steps = if is_jump { 0 } else { rng.below(12) }
  reason = reason_refused(() => if is_jump {
    line.jump(name, Delay.units(to))
  } else {
    line.glide(name, Delay.units(to), steps)
  })

  tap = copy model.taps.get(name)
  expect reason
    == if tap is some(found) { model.place(name, found, to, :glide(steps)) } else { :unknown_tap }
}

fn Subject.fade<T: Copy + Owned>(
  self,
  edit line: DelayLine<T>,
  edit model: Model,
  name: Str,
  edit rng: random.Rng,
) {
  tap = copy model.taps.get(name)
  var to = any_delay(edit rng)

  // Some fades are to a delay that the tap already reads, and so may start nothing.
  if tap is some(found) and rng.below(4) == 0 {
    to = found.stages[rng.below(found.stages.size)].delay
  }

  steps = rng.below(12)
  is_straight = rng.below(2) == 0
  reason = reason_refused(() => line.fade(name, Delay.units(to), steps, @mixer(is_straight)))
  expect reason
    == if tap is some(found) {
      model.place(name, found, to, :fade(steps, is_straight))
    } else {
      :unknown_tap
    }
}

fn Subject.set_blend<T: Copy + Owned>(
  self,
  edit line: DelayLine<T>,
  edit model: Model,
  name: Str,
  edit rng: random.Rng,
) {
  kind = @kinds[rng.below(@kinds.size)]
  expect refusal_of(() => line.set_blend(name, @blend(kind))) == model.set_blend(name, kind)
}

fn resize<T: Copy + Owned>(edit line: DelayLine<T>, edit model: Model, history: Size) {
  needed = model.taps.map((_, tap) => tap.history_needed()).max() else 0
  expect line.history_needed() == needed
  reason = reason_refused(() => line.resize(history))
  expect reason == if history < needed { :needs_history(needed) } else { none }
  if history < needed { return }
  model.history = history
  model.lost = max(model.lost, model.samples.size - history)
}

// Takes some steps in the model, and the same ones in the line by any of its three ways.
fn Subject.advance<T: Copy + Owned + Equal>(
  self,
  edit line: DelayLine<T>,
  edit model: Model,
  size: Size,
  edit rng: random.Rng,
) {
  limits = Map.of(model.taps.keys(), name => (name, model.taps[name].steps_ahead(size)))
  var expected = Map.of(model.taps.keys(), name => (name, List<Reading>())), block = List<T>()
  for _ in 0..size {
    block.push(@sample(model.push()))
    for name, _ in model.taps { expected[name].push(model.read(name)) }
  }

  for name, limit in limits {
    expect @agrees(line.read_ahead(name, limit), expected[name][..limit])
    if limit > 0 { expect @agrees([line.read_next(name)], expected[name][..1]) }
    if limit < size {
      expect line.read_ahead(name, size) fails refused(name, :block_too_large(limit))
    }
  }

  match rng.below(3) {
    0 => {
      readings = line.process(block)
      expect readings.size == expected.size
      for name, values in readings { expect @agrees(values, expected[name]) }
    }
    1 => line.push_block(block)
    else => for sample in block { line.push(sample) }
  }
}

fn remove_tap<T: Copy + Owned>(edit line: DelayLine<T>, edit model: Model, name: Str) {
  reason = reason_refused(() => line.remove_tap(name))
  expect reason == if model.taps.swap_remove(name) is none { :unknown_tap } else { none }
}

// How often each kind of run makes each call, against the others in its column.
table Call        | plain: Size | fades: Size | blends: Size | fades_and_blends: Size {
  add_tap         | 3           | 3           | 3            | 3
  glide_or_jump   | 3           | 3           | 3            | 3
  remove_tap      | 1           | 1           | 1            | 1
  resize          | 1           | 1           | 1            | 1
  few_steps       | 3           | 4           | 3            | 4
  many_steps      | 1           | 1           | 1            | 1
  fade            | 0           | 5           | 0            | 5
  free_spare_room | 0           | 1           | 0            | 1
  tightest_resize | 0           | 1           | 0            | 1
  set_blend       | 0           | 0           | 6            | 10
}

// A run's changes of blend come on top of about 80 other calls.
table Run          | length: Size {
  plain            | 80
  fades            | 80
  blends           | 120
  fades_and_blends | 120
}

// Lists each call as many times as its weight in this run's column.
fn Run.calls(self) -> List<Call> {
  Call.all.flat_map(call => {
    weight = match self {
      :plain => call.plain
      :fades => call.fades
      :blends => call.blends
      :fades_and_blends => call.fades_and_blends
    }

    List.filled(weight, call)
  })
}

// Makes a call on both the line and the model, and expects the same answer.
fn Subject.check_call<T: Copy + Owned + Equal>(
  self,
  edit line: DelayLine<T>,
  edit model: Model,
  call: Call,
  name: Str,
  edit rng: random.Rng,
) {
  match call {
    :add_tap => @add_tap(edit line, edit model, name, edit rng)
    :glide_or_jump => glide(edit line, edit model, name, edit rng)
    :remove_tap => remove_tap(edit line, edit model, name)
    :resize => resize(edit line, edit model, rng.below(20))
    :few_steps => @advance(edit line, edit model, rng.below(4), edit rng)
    :many_steps => @advance(edit line, edit model, rng.below(30), edit rng)
    :fade => @fade(edit line, edit model, name, edit rng)
    :free_spare_room => line.free_spare_room()
    :tightest_resize => resize(edit line, edit model, line.history_needed())
    :set_blend => @set_blend(edit line, edit model, name, edit rng)
  }
}

// Expects the model's answer to each question about a tap or the whole line.
fn Subject.check_queries<T: Copy + Owned + Equal>(self, line: DelayLine<T>, model: Model) {
  var safe_block = 99
  for name, tap in model.taps {
    expect @agrees([line.read(name)], [model.read(name)])
    expect line.delay(name).units == tap.stages[0].delay
    expect line.has_fade(name) == tap.has_fade()
    expect line.steps_to_rest(name) == tap.stages.size - 1
    expect line.resting_delay(name).units == tap.stages[tap.stages.size - 1].delay
    expect line.allowed_fade(name) == model.allowed(tap, :fade(3, true))
    expect line.allowed(name) == model.allowed(tap, :glide(0))
    if tap.glide_refusal() is some(reason) {
      expect line.allowed(name, 3) fails refused(name, reason)
    } else {
      expect line.allowed(name, 3) == model.allowed(tap, :glide(3))
    }

    if tap.feeds_back { safe_block = tap.steps_ahead(safe_block) }
  }

  expect line.safe_block(at_most: 99) == safe_block and safe_block > 0
  expect line.history_size() == model.history
}

fn Subject.check_run<T: Copy + Owned + Equal>(self, seed: u64, run: Run) {
  var rng = random.new(seed), line = DelayLine<T>.new(@sample(silence)), model = Model {}
  calls = run.calls()
  var name: Str = "a"
  for _ in 0..run.length {
    call = calls[rng.below(calls.size)]

    // A new blend goes to the last call's tap, so that it often meets a brand-new glide or fade.
    if call is not :set_blend { name = ["a", "b", "c"][rng.below(3)] }
    @check_call(edit line, edit model, call, name, edit rng)
    @check_queries(line, model)
  }
}

// This blend hides nothing, so a wrong neighbor or position always shows.
fn describe(samples: [Text], position: F64) -> Text { "{samples.join(",")}@{position}" }

fn text_sample(n: Int) -> Text { "{n}" }

fn text_blend(kind: Kind) -> Blend<Text> {
  if kind is :described(older, newer) {
    Blend { older, newer, mix: describe }
  } else {
    Blend.nearest()
  }
}

fn is_description(value: Text, near: [Int], position: Int) -> Bool {
  value == describe(near.map(text_sample), F64(position) / 1e9)
}

fn describe_fade(from: Text, to: Text, share: F64, is_straight: Bool) -> Text {
  "({from}) to ({to}) at {share}, {is_straight}"
}

fn text_mixer(is_straight: Bool) -> Mixer<Text> {
  Mixer { mix: describe_fade(_, _, _, is_straight) }
}

fn text_of(reading: Reading) -> Text {
  match reading {
    :sample(n) => text_sample(n)
    :mixed(near, position) => describe(near.map(text_sample), F64(position) / 1e9)
    :faded(_, _, _) => panic("a fade never mixes another's mix")
  }
}

fn is_fade_description(value: Text, from: Reading, to: Reading, mix: Mix) -> Bool {
  value
    == describe_fade(text_of(from), text_of(to), F64(mix.push) / F64(mix.steps), mix.is_straight)
}

fn texts() -> Subject<Text> {
  var kinds: List<Kind> = [:nearest]
  for older in 1..=3 {
    for newer in 1..=3 { kinds.push(:described(older, newer)) }
  }

  Subject {
    kinds,
    sample: text_sample,
    blend: text_blend,
    is_mix_of: is_description,
    mixer: text_mixer,
    is_fade_of: is_fade_description,
  }
}

test "any run of calls agrees with the model" (seed: u64) { texts().check_run(seed, :plain) }

test "any run with fades agrees with the model" (seed: u64) { texts().check_run(seed, :fades) }

test "any run with changes of blend agrees with the model" (seed: u64) {
  texts().check_run(seed, :blends)
  texts().check_run(seed, :fades_and_blends)
}

fn float_sample<T: Float>(n: Int) -> T { T(n) }

fn float_blend<T: Float>(kind: Kind) -> Blend<T> {
  match kind {
    :linear => Blend.linear()
    :cubic => Blend.cubic()
    else => Blend.nearest()
  }
}

fn float_mixer<T: Float>(is_straight: Bool) -> Mixer<T> {
  if is_straight { Mixer.straight() } else { Mixer.equal_power() }
}

fn float_of(reading: Reading) -> F64 {
  match reading {
    :sample(n) => F64(n)
    :mixed(near, position) => polynomial_at(near, position)
    :faded(_, _, _) => panic("a fade never mixes another's mix")
  }
}

// This allows each of the two readings the error that `follows_polynomial` does, and the mixer as
// much again. No sample is larger than the silence.
fn is_weighted_sum<T: Float + Ordered>(value: T, from: Reading, to: Reading, mix: Mix) -> Bool {
  share = F64(mix.push) / F64(mix.steps)
  angle = (90.0 * share).to_radians()
  (old_weight, new_weight) = if mix.is_straight {
    (1.0 - share, share)
  } else {
    (angle.cos(), angle.sin())
  }

  expected = old_weight * float_of(from) + new_weight * float_of(to)
  (F64(value) - expected).abs() <= 18.0 * F64(T.epsilon()) * F64(silence)
}

fn floats<T: Float + Ordered>() -> Subject<T> {
  Subject {
    kinds: [:nearest, :linear, :cubic],
    sample: float_sample,
    blend: float_blend,
    is_mix_of: follows_polynomial,
    mixer: float_mixer,
    is_fade_of: is_weighted_sum,
  }
}

test "any run with the built-in blends agrees with the model" (seed: u64) {
  floats<F64>().check_run(seed, :plain)
  floats<F32>().check_run(seed, :plain)
}

test "any run with the built-in mixers agrees with the model" (seed: u64) {
  floats<F64>().check_run(seed, :fades)
  floats<F32>().check_run(seed, :fades)
}

test "any run with changes between the built-in blends agrees with the model" (seed: u64) {
  floats<F64>().check_run(seed, :fades_and_blends)
  floats<F32>().check_run(seed, :fades_and_blends)
}
