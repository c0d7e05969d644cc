// A list of samples whose memory is kept under a known limit.

// This always holds: the list has room for at least its samples, and for at most `limit` of them
// (or the few that any list starts with). A list doesn't tell how much room it has, and it may be
// far less than the limit, as after `shrink` or in a copy. So `limit` is only ever an upper bound.
pub type Buffer<T: Copy + Owned> { pub readonly samples: List<T>, pub readonly limit: Int }
  claim @samples.size <= @limit

pub fn Buffer.new() -> Buffer<T> { Buffer { samples: [], limit: 0 } }

pub fn Buffer.push(edit self, take sample: T) {
  @make_room(1)
  @samples.push(sample)
}

pub fn Buffer.extend(edit self, samples: [T]) {
  @make_room(samples.size)
  @samples.extend(samples)
}

// The limit doubles when the samples outgrow it. A list that's full doubles by itself, to less than
// twice what it needs, so it's only told how far to grow when that could pass the limit.
fn Buffer.make_room(edit self, more: Size) {
  claim identical(@samples, old @samples) and @samples.size + more <= @limit

  needed = @samples.size + more
  if needed > @limit { @limit = max(needed, 2 * @limit) }
  if 2 * needed > @limit { @samples.reserve_exact(@limit - @samples.size) }
}

// Drops the oldest samples, and moves the rest to the front. Their room stays.
pub fn Buffer.drop_oldest(edit self, count: Int) { @samples.remove_range(0, count) }

// Leaves just the newest `kept` samples, in just their own room, and sets a new limit.
pub fn Buffer.shrink(edit self, kept: Int, limit: Int) {
  require kept <= limit

  // Shrinking a list copies it, even if it has nothing to spare.
  if @limit > kept {
    @drop_oldest(@samples.size - kept)
    @samples.shrink_to_fit()
  }

  @limit = limit
}
