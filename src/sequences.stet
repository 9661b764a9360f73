// The ways to build a long sequence from short ones. They work on any item, so the same few serve
// for colors, frames, lifts and strips.

// Repeats `items` until there are exactly `size` of them. The last repeat may be cut short.
pub fn fill<T: Copy>(items: [T], size: Size) -> List<T> {
  require items.size > 0
  claim result.size == size
  claim every i in 0..size { identical(result[i], items[i % items.size]) }

  List.filled_by(size, i => items[i % items.size])
}

pub fn repeat<T: Copy>(items: [T], times: Size) -> List<T> {
  require items.size > 0
  claim result.size == items.size * times
  claim every i in 0..result.size { identical(result[i], items[i % items.size]) }

  fill(items, items.size * times)
}

// a b c becomes c b a.
pub fn reverse<T: Copy>(items: [T]) -> List<T> {
  claim result.size == items.size
  claim every i in 0..items.size { identical(result[i], items[items.size - 1 - i]) }

  items.reversed()
}

// a b c becomes a b c c b a.
pub fn mirror<T: Copy>(items: [T]) -> List<T> {
  claim result.size == 2 * items.size
  claim identical(result[..items.size], items) and is_symmetric(result)

  items + items.reversed()
}

// a b c becomes a b c b a, which turns on its middle item.
pub fn pivot<T: Copy>(items: [T]) -> List<T> {
  require items.size > 0
  claim result.size == 2 * items.size - 1
  claim identical(result[..items.size], items) and is_symmetric(result)

  items + items[..items.size - 1].reversed()
}

// a b c becomes a b c b, which zigzags when it's repeated, without doubling either end.
pub fn point<T: Copy>(items: [T]) -> List<T> {
  require items.size > 0
  claim result.size == max(2 * items.size - 2, 1)
  claim identical(result[..items.size], items) and is_symmetric(result + [items[0]])

  if items.size == 1 { return copy items }
  items + items[1..items.size - 1].reversed()
}

spec fn is_symmetric<T: Exact>(items: [T]) -> Bool {
  every i in 0..items.size { identical(items[i], items[items.size - 1 - i]) }
}

// Takes an item from each part in turn, for `rounds` rounds. A part that runs out starts again.
pub fn interleave<T: Copy>(parts: [List<T>], rounds: Size) -> List<T> {
  require parts.all(part => part.size > 0)
  claim result.size == rounds * parts.size
  claim every round in 0..rounds {
    every turn, part in parts {
      identical(result[round * parts.size + turn], part[round % part.size])
    }
  }

  List.filled_by(rounds * parts.size, i => {
    part = parts[i % parts.size]
    part[i / parts.size % part.size]
  })
}

// Returns the largest of `sizes`, if each of the others goes into it a whole number of times.
// Sequences of those sizes can then run side by side, and end together with no repeat cut short.
pub fn common_size(sizes: [Size]) -> Size? {
  require sizes.all(size => size > 0)
  claim if result is some(common) { sizes.has(common) and sizes.all(size => common % size == 0) }
  claim if result is none {
    not sizes.any(common => sizes.all(size => common % size == 0))
  }

  largest = try sizes.max()
  if sizes.all(size => largest % size == 0) { largest } else { none }
}
