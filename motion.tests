fn faded(motion: Motion<F64>, now: Int, to: Delay, steps: Size) -> Motion<F64> {
  motion.with_fade(now, to, steps, Mixer.straight())
}

// What's read at each step from `now` until it rests.
fn schedule(motion: Motion<F64>, now: Int) -> Text {
  steps = List.filled_by(max(motion.end() - now, 0) + 1, i => {
    delay = F64(motion.delay_at(now + i))
    fade = motion.fade_under_way(now + i) else return "{delay}"
    "{delay}>{F64(fade.to)}@{fade.share_at(now + i)}"
  })

  steps.join(" ")
}

// From 0 to 4, with pushes at the steps 11 to 14.
fn first_fade() -> Motion<F64> { faded(Motion.resting(0), 10, to: 4, steps: 4) }

test "a fade reads the old delay, then both, and then the new one" {
  expect schedule(first_fade(), 10) == "0 0>4@0.25 0>4@0.5 0>4@0.75 4"
  expect first_fade().has_fade(each(10, 13)) and not first_fade().has_fade(14)
}

test "a new fade waits for the one that's under way, and replaces any other" {
  waiting = faded(first_fade(), 12, to: 1, steps: 2)
  expect schedule(waiting, 12) == "0>4@0.5 0>4@0.75 4 4>1@0.5 1"
  expect schedule(faded(waiting, 13, to: 7, steps: 1), 13) == "0>4@0.75 4 7"
  expect schedule(faded(waiting, 14, to: 7, steps: 2), 14) == "4 4>7@0.5 7"
  expect schedule(faded(waiting, 15, to: 7, steps: 2), 15) == "4>1@0.5 1 1>7@0.5 7"
  expect schedule(faded(first_fade(), 10, to: 7, steps: 2), 10) == "0 0>7@0.5 7"
}

test "a fade to the delay that it would start from starts nothing" {
  waiting = faded(first_fade(), 12, to: 1, steps: 2)
  expect schedule(faded(waiting, 13, to: 4, steps: 9), 13) == "0>4@0.75 4"
  expect schedule(faded(first_fade(), 10, to: 0, steps: 9), 10) == "0"
}

test "a jump cancels every fade" {
  waiting = faded(first_fade(), 12, to: 1, steps: 2)
  expect schedule(waiting.with_glide(12, to: 3, steps: 0), 12) == "3"
}

test "a fade stops a glide where it is" {
  gliding: Motion<F64> = :gliding(Glide { from: 0, to: 2, start: 0, length: 4 })
  expect schedule(faded(gliding, 1, to: 3, steps: 2), 1) == "0.5 0.5>3@0.5 3"
  expect schedule(faded(gliding, 1, to: 0.5, steps: 2), 1) == "0.5"
}

test "a delay counts as the longest only until it's last read" {
  motion = faded(faded(Motion.resting(9), 0, to: 5, steps: 2), 1, to: 2, steps: 2)
  expect [1, 2, 3, 4].map(step => motion.longest_from(step)) == [9, 5, 5, 2]
  expect faded(first_fade(), 11, to: 1, steps: 2).longest_from(11) == 4
}

test "a new fade is first read straight after the one that's under way" {
  expect [10, 11, 13, 14].map(now => first_fade().steps_to_first_read(now, 5)) == [1, 4, 2, 1]
  expect first_fade().steps_to_first_read(11, 0) == 0
}
