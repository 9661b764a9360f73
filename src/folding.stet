// Folds a long list into a few lines of "do this so many times", for a weaver to follow.

// A repeat that covers fewer items than this is easier to read written out.
const shortest_repeat = 4

// The `size` items at `start`, done `times` times in a row.
pub data Block { start: Size, size: Size, times: Size }

pub fn Block.length(self) -> Size { @size * @times }

spec fn end_of(block: Block) -> Int { block.start + block.size * block.times }

// Whether doing what the block says gives the items that it stands for.
spec fn is_faithful<T: Exact + Equal>(block: Block, items: [T]) -> Bool {
  block.size > 0
    and block.times > 0
    and end_of(block) <= items.size
    and every i in block.start + block.size..end_of(block) { items[i] == items[i - block.size] }
}

// Splits `items` into blocks whose `size` is at most `longest`.
pub fn fold<T: Equal>(items: [T], longest: Size) -> List<Block> {
  require items.size > 0, longest > 0
  claim every block in result { is_faithful(block, items) and block.size <= longest }

  // The blocks follow one another from the first item to the last, with no gap or overlap.
  claim result.size > 0 and result[0].start == 0 and end_of(result[result.size - 1]) == items.size
  claim every i in 1..result.size { result[i].start == end_of(result[i - 1]) }

  var blocks = List<Block>(), start = 0
  while start < items.size {
    block = best_repeat(items, start, longest) else written_out(items, start, longest)
    blocks.push(block)
    start += block.length()
  }

  blocks
}

// The repeat at `start` that reaches furthest. Of those that tie, it's the one with the least size.
fn best_repeat<T: Equal>(items: [T], start: Size, longest: Size) -> Block? {
  require start < items.size
  claim if result is some(block) {
    block.start == start and block.size <= longest and is_faithful(block, items)
  }

  var best: Block? = none
  for size in 1..=min(longest, (items.size - start) / 2) {
    block = repeat_at(items, start, size)
    if block.times > 1 and block.length() > (best?.length() else shortest_repeat - 1) {
      best = block
    }
  }

  best
}

fn repeat_at<T: Equal>(items: [T], start: Size, size: Size) -> Block {
  require size > 0, start + size <= items.size
  claim result.start == start and result.size == size and is_faithful(result, items)

  var end = start + size
  while end < items.size and items[end] == items[end - size] { end += 1 }
  Block { start, size, times: (end - start) / size }
}

// The items from `start` to where the next repeat begins.
fn written_out<T: Equal>(items: [T], start: Size, longest: Size) -> Block {
  require start < items.size, longest > 0
  claim result.start == start and result.size <= longest and is_faithful(result, items)

  var end = start + 1
  while end < min(items.size, start + longest) and best_repeat(items, end, longest) is none {
    end += 1
  }

  Block { start, size: end - start, times: 1 }
}
