// Reads a sequence, such as `mirror(indigo*4 cream)*3`, and expands it as it goes.
import unicode
import ./loom { Count, Frame, Lift, Offset, Piece, YarnId, max_count }
import ./reader { Reader }
import ./sequences

pub type Item = yarn(YarnId) | frame(Frame) | lift(Lift) | piece(Piece)
pub type Sequence = List<Item> where it.size > 0

// What each name stands for. A yarn or a strip is a sequence of one item.
pub type Names = Map<Text, Sequence>

pub type Function = mirror | pivot | point | reverse | interleave | fill

fn Item.kind(self) -> Str {
  match self {
    :yarn(_) => "a yarn"
    :frame(_) => "a frame"
    :lift(_) => "a lift"
    :piece(_) => "a strip"
  }
}

// Reads a sequence whose items all have to be of one kind, which `convert` accepts.
pub fn read_as<T: Owned>(
  edit input: Reader,
  names: Names,
  wanted: Str,
  convert: fn(Item) -> T?,
) -> List<T> {
  start = input.position()
  var converted = List<T>()
  for at, item in read(edit input, names) {
    value = convert(item)
      else fail input.error_at(start, "expected {wanted}, but item {at + 1} is {item.kind()}")

    converted.push(value)
  }

  converted
}

pub fn read_frames(edit input: Reader, names: Names) -> List<Frame> {
  read_as(edit input, names, "frames", item => if item is :frame(frame) { frame } else { none })
}

pub fn read(edit input: Reader, names: Names) -> Sequence {
  max_depth 500  // This only keeps brackets from overflowing the stack.

  start = input.position()
  var items: List<Item> = read_term(edit input, names)
  while input.peek() is some(next) and (next is '(' | '[' | '0'..='9' or unicode.is_letter(next)) {
    items.append(read_term(edit input, names))
  }

  _ = checked_size(input, start, items.size, "items")
  items
}

// Reads one part of a sequence, with any repeats and offsets that follow it.
fn read_term(edit input: Reader, names: Names) -> Sequence {
  start = input.position()
  var items = read_atom(edit input, names)
  loop {
    if input.eat("*") {
      times = input.number("a number of repeats", 1, max_count)
      _ = checked_size(input, start, i128(items.size) * times, "items")
      items = sequences.repeat(items, times)
    } else if input.eat("@") {
      passes = input.number("an offset", -max_count, max_count)
      items = items.map(item => with_offset(input, start, item, passes))
    } else {
      return items
    }
  }
}

fn with_offset(input: Reader, start: Size, item: Item, passes: Offset) -> Item {
  :piece(piece) =
    item else fail input.error_at(start, "only a strip can have an offset, not {item.kind()}")
  offset = Offset.of(piece.offset + passes)
    else fail input.error_at(start, "these offsets add up to too many passes")
  :piece(Piece { ..piece, offset })
}

fn read_atom(edit input: Reader, names: Names) -> Sequence {
  start = input.position()
  if input.open("(") {
    items = read(edit input, names)
    input.close(")")
    return items
  }

  if input.open("[") {
    frames: Lift = if input.peek() == ']' { [] } else { read_frames(edit input, names) }
    input.close("]")
    return [:lift(loom.lift_of(frames))]
  }

  if input.peek() is some('0'..='9') { return read_range(edit input) }

  name = input.name() else fail input.expected("a name, a frame or a bracket")
  if Function.from_name(name) is some(function) { return read_call(edit input, names, function) }
  names.get(name) else fail input.error_at(start, "{name} isn't defined above this line")
}

// Reads a frame, or a range of frames that runs up or down.
fn read_range(edit input: Reader) -> Sequence {
  first = input.number("a frame", 1, max_count)
  last = if input.eat("..") { input.number("a frame", 1, max_count) } else { first }
  loom.frame_run(first, last).map(frame => Item.frame(frame))
}

fn read_call(edit input: Reader, names: Names, function: Function) -> Sequence {
  if not input.open("(") { fail input.expected("'(' after {function.name}") }
  start = input.position()
  first = read(edit input, names)
  items = match function {
    :mirror => sequences.mirror(first)
    :pivot => sequences.pivot(first)
    :point => sequences.point(first)
    :reverse => sequences.reverse(first)
    :interleave => {
      var parts: List<List<Item>> = [first]
      while input.eat(",") { parts.push(read(edit input, names)) }
      interleaved(input, start, parts)
    }
    :fill => {
      input.need(",")
      sequences.fill(first, input.number("a size", 1, max_count))
    }
  }

  input.close(")")
  items
}

fn interleaved(input: Reader, start: Size, parts: [List<Item>]) -> Sequence {
  if parts.size < 2 {
    fail input.error_at(start, "interleave needs two or more sequences, with commas between them")
  }

  sizes: List<Size> = parts.map(part => part.size)
  rounds = sequences.common_size(sizes) else {
    listed = sizes.map(size => "{size}").join(", ")
    fail input.error_at(
      start,
      "these have {listed} items, but each has to go into the longest exactly",
    )
  }

  _ = checked_size(input, start, i128(rounds) * parts.size, "items")
  sequences.interleave(parts, rounds)
}

// Fails unless that many threads, passes or strips could be drawn.
pub fn checked_size(input: Reader, start: Size, size: i128, unit: Str) -> Count {
  require size > 0

  if size > max_count {
    fail input.error_at(
      start,
      "this comes to {size} {unit}, and a picture can only show {max_count}",
    )
  }

  Int(size)
}
