// A line's taps, by name. A map keeps the room of what's removed from it, and each copy of the line
// would take that room too. So the table shrinks its map once most of the taps have gone.
import ./tap { Tap }

pub type TapTable<T: Copy + Owned> {
  // The line's claims read this map, and not the methods that its code calls.
  pub readonly by_name: Map<Text, Tap<T>>,
  peak: Int,  // The most taps that the map has held since it was last shrunk.
}
  claim @peak / 4 <= @by_name.size <= @peak

pub fn TapTable.new() -> TapTable<T> { TapTable { by_name: Map(), peak: 0 } }

pub fn TapTable.has(self, name: Str) -> Bool { @by_name.has(name) }

pub fn TapTable.get(self, name: Str) -> edit Tap<T>? { @by_name.get(name) }

pub fn TapTable.put(edit self, name: Str, take tap: Tap<T>) {
  @by_name[name] = tap
  @peak = max(@peak, @by_name.size)
}

// Returns false if there's no such tap.
pub fn TapTable.remove(edit self, name: Str) -> Bool {
  if @by_name.swap_remove(name) is none { return false }
  if @by_name.size < @peak / 4 {
    @by_name.shrink_to_fit()
    @peak = @by_name.size
  }

  true
}
