// What a cloth is made of, and the loom that works out its crossings. Threads and passes are
// counted from 0 here, and from 1 in everything that people read.
import ./sequences

// The most pixels that a side of a PNG can have, so no picture could show more threads or passes.
pub const max_count = 0x7fff_ffff

pub type Count = Int where 1 <= it <= max_count
pub type Offset = Int where -max_count <= it <= max_count
pub type Frame = Count
pub type Percent = Int where 0 <= it <= 100
pub type Centimeters = Int where 0 <= it <= max_count

// The frames that rise on one pass.
pub type Lift = List<Frame>

// A position in the cloth's list of yarns.
pub type YarnId = Size

pub data Color { red: u8, green: u8, blue: u8 }
pub data Yarn { name: Text, color: Color }

// One warp thread, and the frame that lifts it.
pub data Thread { yarn: YarnId, frame: Frame }

// One trip of the weft across a strip.
pub data Pass { yarn: YarnId, lift: Lift }

// The design of a strip. `threads` lists its whole width, from the picture's left. `weft` and
// `lifts` each repeat along it for as long as it's woven.
pub data Strip {
  name: Text,
  threads: List<Thread>,
  weft: List<YarnId>,
  lifts: List<Lift>,
  longest_span: Count,
} where 1 <= threads.size <= max_count, 1 <= weft.size <= max_count, 1 <= lifts.size <= max_count

// One length of a strip, which begins `offset` passes into the strip's pattern.
pub data Piece { strip: Frozen<Strip>, offset: Offset }

// How many cloths to weave, and the longest that a warp may be with its loom waste.
pub data Order { copies: Count, longest_warp: Centimeters? }

// `pieces` are sewn side by side, from the left, and each is `length` passes long.
pub type Cloth {
  pub yarns: List<Yarn>,
  pub readonly pieces: List<Piece>,
  pub length: Count,
  pub threads_per_cm: Count,
  pub passes_per_cm: Count,
  pub take_up: Percent,          // the extra yarn that's used in bending over and under
  pub loom_waste: Centimeters,   // the part of each warp thread that can't be woven
  pub order: Order? = none,      // none if the design has neither of its settings
  pub mill_turn: Count? = none,  // in cm, if warps are wound in whole turns of a mill
} where pieces.size > 0
  claim has_unique_names(@pieces)

// Whether pieces of the same name are always cut from the same strip. The loom waste, the
// instructions and the close-ups all tell strips apart by name.
pub spec fn has_unique_names(pieces: [Piece]) -> Bool {
  every piece in pieces {
    every other in pieces {
      if piece.strip.name == other.strip.name { piece.strip == other.strip }
    }
  }
}

// Most of these are plain numbers that could be swapped, so pass them by label.
pub fn Cloth.new(
  take yarns: List<Yarn>,
  take pieces: List<Piece>,
  length: Count,
  threads_per_cm: Count,
  passes_per_cm: Count,
  take_up: Percent,
  loom_waste: Centimeters,
  order: Order?,
  mill_turn: Count?,
) -> Cloth {
  proved require has_unique_names(pieces)

  Cloth {
    yarns,
    pieces,
    length,
    threads_per_cm,
    passes_per_cm,
    take_up,
    loom_waste,
    order,
    mill_turn,
  }
}

// The frames from `first` to `last`, which may run up or down.
pub fn frame_run(first: Frame, last: Frame) -> List<Frame> {
  claim result.size > 0 and result[0] == first and result[result.size - 1] == last
  claim every at in 1..result.size { result[at] - result[at - 1] == (last - first).sign() }
  claim result.all_distinct(frame => frame)

  List.filled_by((last - first).abs() + 1, at => if first <= last {
    first + at
  } else {
    first - at
  })
}

// Puts frames in order, once each, so that two lifts of the same frames are equal.
pub fn lift_of(frames: [Frame]) -> Lift {
  claim every frame: Frame { result.has(frame) == frames.has(frame) }
  claim every at in 1..result.size { result[at - 1] < result[at] }

  Set.of(frames).keys().sorted()
}

// Pairs each warp yarn with its frame. The longer list sets the width, and the shorter repeats
// across it. Returns none if its last repeat would be cut short, which is usually a miscount.
pub fn thread_warp(yarns: [YarnId], frames: [Frame]) -> List<Thread>? {
  require yarns.size > 0, frames.size > 0
  claim (result is not none) == (yarns.size % frames.size == 0 or frames.size % yarns.size == 0)
  claim if result is some(threads) {
    threads.size == max(yarns.size, frames.size) and every at, thread in threads {
      thread.yarn == yarns[at % yarns.size] and thread.frame == frames[at % frames.size]
    }
  }

  width = try sequences.common_size([yarns.size, frames.size])
  List.filled_by(width, at => Thread {
    yarn: yarns[at % yarns.size],
    frame: frames[at % frames.size],
  })
}

// Whether the weft and the lifts slip against each other from one repeat to the next.
pub fn Strip.drifts(self) -> Bool {
  claim result == (@weft.size % @lifts.size != 0 and @lifts.size % @weft.size != 0)

  sequences.common_size([@weft.size, @lifts.size]) is none
}

// In a strip that isn't said to drift, each weft meets the same lift in every repeat.
pub proof fn keeps_in_step(piece: Piece, row: Count) {
  require not piece.strip.drifts()

  spec repeat = max(piece.strip.weft.size, piece.strip.lifts.size)
  claim piece.pass(row) == piece.pass(row % repeat)
}

// What the weaver does for one row of a piece.
pub fn Piece.pass(self, row: Size) -> Pass {
  claim result.yarn == @strip.weft[(row + @offset).floor_mod(@strip.weft.size)]
  claim result.lift == @strip.lifts[(row + @offset).floor_mod(@strip.lifts.size)]

  Pass { yarn: @weft_yarn(row), lift: @strip.lifts[(row + @offset).floor_mod(@strip.lifts.size)] }
}

pub fn Piece.weft_yarn(self, row: Size) -> YarnId {
  @strip.weft[(row + @offset).floor_mod(@strip.weft.size)]
}

// The yarn that shows on the face where this pass crosses a thread.
pub fn Pass.top_yarn(self, thread: Thread) -> YarnId {
  claim if any frame in @lift { frame == thread.frame } { result == thread.yarn }
  claim if every frame in @lift { frame != thread.frame } { result == @yarn }

  if @lift.has(thread.frame) { thread.yarn } else { @yarn }
}

pub fn Cloth.copies(self) -> Count {
  claim if @order is some(order) { result == order.copies } else { result == 1 }

  @order?.copies else 1
}

pub fn Cloth.longest_warp(self) -> Centimeters? {
  claim if @order is some(order) { result == order.longest_warp } else { result is none }

  (try @order).longest_warp
}

// Every warp's length is a multiple of this. With no mill, that's just whole centimeters.
pub fn Cloth.turn_cm(self) -> Count {
  claim if @mill_turn is some(turn) { result == turn } else { result == 1 }

  @mill_turn else 1
}

// The length of warp that one piece uses up.
pub fn Cloth.piece_cm(self) -> Int {
  claim result == (@length * (100 + @take_up)).ceil_div(100 * @passes_per_cm)

  @with_take_up(@length, @passes_per_cm)
}

// The length of a yarn that makes this many crossings, rounded up to whole centimeters.
pub fn Cloth.with_take_up(self, crossings: Int, per_cm: Count) -> Int {
  claim (result - 1) * per_cm * 100 < crossings * (100 + @take_up) <= result * per_cm * 100

  crossings.mul_div(100 + @take_up, 100 * per_cm, :ceiling)
    else panic("even twice the crossings of the largest cloth fit in an Int")
}

// How many threads wide these pieces are together.
pub spec fn width_of(pieces: [Piece]) -> Int { pieces.sum(piece => piece.strip.threads.size) }

pub fn Cloth.width(self) -> Size {
  claim result == width_of(@pieces) and result > 0

  @pieces.sum(piece => piece.strip.threads.size)
}

// The strips that the pieces are cut from, once each.
pub fn Cloth.strips(self) -> List<Frozen<Strip>> {
  claim every piece in @pieces { result.has(piece.strip) }
  claim every strip in result { @pieces.any(piece => piece.strip == strip) }
  claim every i in 0..result.size {
    every j in 0..i { result[i].name != result[j].name }
  }

  var strips = List<Frozen<Strip>>()
  for piece in @pieces {
    if not strips.any(strip => strip.name == piece.strip.name) { strips.push(piece.strip) }
  }

  strips
}

// A piece for each offset that this strip has in the cloth, in the order that they first appear.
pub fn Cloth.marks(self, strip: Frozen<Strip>) -> List<Piece> {
  offsets = @pieces.filter(piece => piece.strip.name == strip.name).map(piece => piece.offset)
  Set.of(offsets).keys().map(offset => Piece { strip, offset })
}

// The yarn that shows at each crossing of one row of the cloth, from the left.
pub fn Cloth.row(self, row: Size) -> List<YarnId> {
  claim result.size == width_of(@pieces)
  claim every at, piece in @pieces {
    every column, thread in piece.strip.threads {
      result[width_of(@pieces[..at]) + column] == piece.pass(row).top_yarn(thread)
    }
  }

  var yarns = List<YarnId>()
  for done, piece in @pieces {
    // Each piece begins where those before it end.
    invariant yarns.size == width_of(@pieces[..done])

    pass = piece.pass(row)
    yarns.append(piece.strip.threads.map(thread => pass.top_yarn(thread)))
  }

  yarns
}
