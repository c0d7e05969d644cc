// The samples that a delay line remembers. Each has an index, which counts from 0 for the first one
// that was ever pushed. A negative index is from before the line started.
//
// Throughout the package, a `history` is a number of samples, and the `store` is what holds them.
import ./buffer { Buffer }

// This leaves room to count steps ahead without overflow. A billion pushes a second would take over
// a century to reach it.
type Count = Int where 0 <= it <= 1 << 62

// A sample in the proofs' record of all that was pushed. A bare text or list in a `ProofOnly` could
// be of any size, but inside one of the code's own types it's known to be one that code can hold.
pub data Logged<T> { sample: T }

// The buffer is a list that slides, and not a ring, so that a blend's neighbors and a block's
// samples are always one slice. It may begin with samples that count as discarded. How many depends
// on how the input was divided into blocks, so nothing may read them.
pub type Store<T: Copy + Owned> {
  pub readonly silence: T,
  pub readonly history: Int,  // How many of the newest samples to keep.
  pub readonly pushed: Count,
  pub readonly discarded: Int,
  pub readonly buffer: Buffer<T>,
  pub readonly stream: ProofOnly<List<Logged<T>>>,
}
  claim @history >= 0 and 0 <= @discarded <= @pushed and @pushed == @stream.size
  claim @pushed - @discarded <= @buffer.samples.size <= @pushed
  claim every i in 0..@buffer.samples.size {
    identical(@buffer.samples[i], @stream[@pushed - @buffer.samples.size + i].sample)
  }

pub fn Store.new(take silence: T, history: Size) -> Store<T> {
  Store { silence, history, pushed: 0, discarded: 0, buffer: Buffer.new(), stream: proof_only([]) }
}

// Adds a sample, and discards nothing until `trim` is called.
pub fn Store.push(edit self, take sample: T) {
  @stream = proof_only(@stream + [Logged { sample }])
  @pushed += 1
  @buffer.push(sample)
}

// Adds samples, and discards nothing until `trim` is called.
pub fn Store.extend(edit self, samples: [T]) {
  @stream = proof_only(@stream + logged(samples))
  @pushed += samples.size
  @buffer.extend(samples)
}

// Discards all but the newest `history` samples.
pub fn Store.trim(edit self) {
  claim @discarded == max(old @discarded, @pushed - @history)
  claim @buffer.samples.size <= 2 * @history

  @discarded = max(@discarded, @pushed - @history)

  // Waiting for this many means that each push pays for moving at most one sample.
  stale = @buffer.samples.size - @kept()
  if stale > @history { @buffer.drop_oldest(stale) }
}

// Keeps at least this many samples from now on.
pub fn Store.grow_to(edit self, history: Int) { @history = max(@history, history) }

// Sets how many samples to keep, and leaves room for at most twice as many.
pub fn Store.resize(edit self, history: Size) {
  claim @buffer.limit <= 2 * history

  @history = history
  @trim()

  // Shrinking moves every sample. A limit of half as much again is neither outgrown by the next few
  // pushes nor too large for a slightly shorter history, so frequent resizes seldom move them.
  if @buffer.limit >= 2 * history { @buffer.shrink(@kept(), limit: @kept() + @kept() / 2) }
}

// Leaves room for just the samples that are kept, which may move them all.
pub fn Store.free_spare_room(edit self) { @buffer.shrink(@kept(), limit: @kept()) }

// The number of pushed samples that can still be read.
pub fn Store.kept(self) -> Int { @pushed - @discarded }

pub fn Store.sample(self, index: Int) -> T {
  claim identical(result, @recorded_at(index))

  @check_kept(index, index + 1)
  if index < 0 { @silence } else { @buffer.samples[index - (@pushed - @buffer.samples.size)] }
}

// Calls `use` with the samples from `start` up to `end`, oldest first.
pub fn Store.with_samples<T: Copy + Owned, R: Owned>(
  self,
  start: Int,
  end: Int,
  use: fn([T]) -> R,
) -> R {
  @check_kept(start, end)
  if start < 0 {
    return use(List.filled_by(end - start, i => @sample(start + i)))
  }

  offset = @pushed - @buffer.samples.size
  use(@buffer.samples[start - offset..end - offset])
}

// This isn't a `require` on its callers, since proved.stet's claim that they're never asked for
// such samples would then hold trivially. A `proved require` would have to be proved again in each
// program that imports the package, for its own samples and blends.
fn Store.check_kept(self, start: Int, end: Int) {
  if end > @pushed { panic("a tap never reads a future sample") }
  if @discarded > 0 and start < @discarded { panic("a tap never reads a discarded sample") }
}

// Whether nothing has been discarded from this index on.
pub spec fn Store.reaches(self, index: Int) -> Bool { @discarded == 0 or index >= @discarded }

pub spec fn Store.has_same_input(self, other: Store<T>) -> Bool {
  identical(@stream, other.stream) and identical(@silence, other.silence)
}

// What a store that never discarded anything would have at an index.
pub spec fn Store.recorded_at(self, index: Int) -> T {
  if 0 <= index < @stream.size { @stream[index].sample } else { @silence }
}

// The same, for each index from `start` up to `end`.
pub spec fn Store.recorded(self, start: Int, end: Int) -> [T] {
  range_list(start, end).map(i => if 0 <= i < @stream.size { @stream[i].sample } else { @silence })
}

pub spec fn logged<T: Copy + Owned>(samples: [T]) -> [Logged<T>] {
  samples.map(sample => Logged { sample })
}
