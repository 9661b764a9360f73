// Reads a sequence, such as `mirror(indigo*4 cream)*3`, and expands it as it goes.
import unicode
import ./loom { Count, Frame, Lift, Offset, Piece, YarnId, max_count }
import ./reader { Reader }
import ./sequences

pub type Item = yarn(YarnId) | frame(Frame) | lift(Lift) | piece(Piece)
pub type Sequence = List<Item> where it.size > 0

// What each name stands for. A yarn or a strip is a sequence of one item.
pub type Names = Map<Text, Sequence>

// Whether each strip among `items` is the one that its name stands for, which has no offset.
pub spec fn are_defined(items: [Item], names: Names) -> Bool {
  every item in items {
    if item is :piece(piece) {
      names.get(piece.strip.name) is some(named)
        and named.size == 1
        and named[0] is :piece(plain)
        and plain.strip == piece.strip
        and plain.offset == 0
    }
  }
}

pub spec fn is_consistent(names: Names) -> Bool {
  every _, items in names { are_defined(items, names) }
}

pub type Function = mirror | pivot | point | reverse | interleave | fill

fn Item.kind(self) -> Str {
  match self {
    :yarn(_) => "a yarn"
    :frame(_) => "a frame"
    :lift(_) => "a lift"
    :piece(_) => "a strip"
  }
}

// Reads a sequence whose items all have to be of one kind, which `convert` accepts.
pub fn read_as<T: Owned>(
  edit input: Reader,
  names: Names,
  wanted: Str,
  convert: fn(Item) -> T?,
) -> List<T> {
  start = input.position()
  var converted = List<T>()
  for at, item in read(edit input, names) {
    value = convert(item)
      else fail input.error_at(start, "expected {wanted}, but item {at + 1} is {item.kind()}")

    converted.push(value)
  }

  converted
}

pub fn read_frames(edit input: Reader, names: Names) -> List<Frame> {
  read_as(edit input, names, "frames", item => if item is :frame(frame) { frame } else { none })
}

pub fn read(edit input: Reader, names: Names) -> Sequence {
  claim if succeeds and is_consistent(names) { are_defined(result, names) }
  max_depth 500  // This only keeps brackets from overflowing the stack.

  start = input.position()
  var items: List<Item> = read_term(edit input, names)
  while input.peek() is some(next) and (next is '(' | '[' | '0'..='9' or unicode.is_letter(next)) {
    items.append(read_term(edit input, names))
  }

  _ = checked_size(input, start, items.size, "items")
  items
}

// Reads one part of a sequence, with any repeats and offsets that follow it.
fn read_term(edit input: Reader, names: Names) -> Sequence {
  claim if succeeds and is_consistent(names) { are_defined(result, names) }

  start = input.position()
  atom = read_atom(edit input, names)
  read_suffixes(edit input, start, atom)
}

// What a row of repeats and offsets comes to. `@4*2@-1*3` is 6 repeats, at an offset of 3.
spec data Suffixes { repeats: Int, offset: Int }

spec fn suffixes_at(text: [u8], is_in_brackets: Bool) -> Suffixes {
  decreases text.size

  if not (text.starts_with("*") or text.starts_with("@")) {
    return Suffixes { repeats: 1, offset: 0 }
  }

  after_sign = reader.after_blanks(text[1..], is_in_brackets)
  written = reader.numeral(after_sign)
  number = parsed_int(written) else 0
  later =
    suffixes_at(reader.after_blanks(after_sign[written.size..], is_in_brackets), is_in_brackets)
  if text.starts_with("*") {
    Suffixes { ..later, repeats: number * later.repeats }
  } else {
    Suffixes { ..later, offset: number + later.offset }
  }
}

// Whether `after` is `before`, but for starting that many passes further into its pattern.
spec fn is_moved(before: Item, after: Item, passes: Int) -> Bool {
  if before is :piece(piece) {
    after is :piece(moved) and moved.strip == piece.strip and moved.offset == piece.offset + passes
  } else {
    after == before and passes == 0
  }
}

fn read_suffixes(edit input: Reader, start: Size, take atom: Sequence) -> Sequence {
  // The atom is repeated as often as is written, and moved by just the offsets that are written.
  spec written = suffixes_at((old input).ahead(), (old input).is_in_brackets())
  claim if succeeds {
    result.size == (old atom).size * written.repeats and every at, item in result {
      is_moved((old atom)[at % (old atom).size], item, written.offset)
    }
  }

  spec first = atom
  spec var repeats = 1
  spec var offset = 0
  var items = atom
  loop {
    invariant written.repeats
      == repeats * suffixes_at(input.ahead(), input.is_in_brackets()).repeats
    invariant written.offset == offset + suffixes_at(input.ahead(), input.is_in_brackets()).offset
    invariant items.size == first.size * repeats
    invariant every at, item in items { is_moved(first[at % first.size], item, offset) }

    if input.eat("*") {
      times = input.number("a number of repeats", 1, max_count)
      _ = checked_size(input, start, i128(items.size) * times, "items")
      proof whole_repeats(first.size, repeats, times)
      items = sequences.repeat(items, times)
      spec repeats *= times
    } else if input.eat("@") {
      passes = input.number("an offset", -max_count, max_count)
      items = items.map(item => with_offset(input, start, item, passes))
      spec offset += passes
    } else {
      return items
    }
  }
}

proof fn whole_repeats(size: Int, repeats: Int, times: Int) {
  require size > 0, repeats > 0
  claim every at in 0..size * repeats * times { at % (size * repeats) % size == at % size }
}

fn with_offset(input: Reader, start: Size, item: Item, passes: Offset) -> Item {
  claim succeeds == (item is :piece(piece) and (piece.offset + passes).abs() <= max_count)
  claim if succeeds { is_moved(item, result, passes) }

  :piece(piece) =
    item else fail input.error_at(start, "only a strip can have an offset, not {item.kind()}")
  offset = Offset.of(piece.offset + passes)
    else fail input.error_at(start, "these offsets add up to too many passes")
  :piece(Piece { ..piece, offset })
}

fn read_atom(edit input: Reader, names: Names) -> Sequence {
  claim if succeeds and is_consistent(names) { are_defined(result, names) }

  start = input.position()
  if input.open("(") {
    items = read(edit input, names)
    input.close(")")
    return items
  }

  if input.open("[") {
    frames: Lift = if input.peek() == ']' { [] } else { read_frames(edit input, names) }
    input.close("]")
    return [:lift(loom.lift_of(frames))]
  }

  if input.peek() is some('0'..='9') { return read_range(edit input) }

  name = input.name() else fail input.expected("a name, a frame or a bracket")
  if Function.from_name(name) is some(function) { return read_call(edit input, names, function) }
  names.get(name) else fail input.error_at(start, "{name} isn't defined above this line")
}

// Reads a frame, or a range of frames that runs up or down.
fn read_range(edit input: Reader) -> Sequence {
  first = input.number("a frame", 1, max_count)
  last = if input.eat("..") { input.number("a frame", 1, max_count) } else { first }
  loom.frame_run(first, last).map(frame => Item.frame(frame))
}

fn read_call(edit input: Reader, names: Names, function: Function) -> Sequence {
  claim if succeeds and is_consistent(names) { are_defined(result, names) }

  if not input.open("(") { fail input.expected("'(' after {function.name}") }
  start = input.position()
  first = read(edit input, names)
  items = match function {
    :mirror => sequences.mirror(first)
    :pivot => sequences.pivot(first)
    :point => sequences.point(first)
    :reverse => sequences.reverse(first)
    :interleave => {
      var parts: List<List<Item>> = [first]
      while input.eat(",") { parts.push(read(edit input, names)) }
      interleaved(input, start, parts)
    }
    :fill => {
      input.need(",")
      sequences.fill(first, input.number("a size", 1, max_count))
    }
  }

  input.close(")")
  items
}

fn interleaved(input: Reader, start: Size, parts: [List<Item>]) -> Sequence {
  if parts.size < 2 {
    fail input.error_at(start, "interleave needs two or more sequences, with commas between them")
  }

  sizes: List<Size> = parts.map(part => part.size)
  rounds = sequences.common_size(sizes) else {
    listed = sizes.map(size => "{size}").join(", ")
    fail input.error_at(
      start,
      "these have {listed} items, but each has to go into the longest exactly",
    )
  }

  _ = checked_size(input, start, i128(rounds) * parts.size, "items")
  sequences.interleave(parts, rounds)
}

// Fails unless that many threads, passes or strips could be drawn.
pub fn checked_size(input: Reader, start: Size, size: i128, unit: Str) -> Count {
  require size > 0

  if size > max_count {
    fail input.error_at(
      start,
      "this comes to {size} {unit}, and a picture can only show {max_count}",
    )
  }

  Int(size)
}
