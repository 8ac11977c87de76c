// A long list that's searched and edited at a cursor. It's kept in blocks, so an edit moves only a
// few items where a plain list would move half of them.

// Only the first block may be empty, and only there may the cursor be before a block's first item.
pub type Lineup { block_size: Int, blocks: List<List<Int>> = [[]], block: Int = 0, at: Int = 0 }

pub fn Lineup.new(block_size: Int = 256) -> Lineup {
  require block_size > 0

  Lineup { block_size }
}

// Moves the cursor past the items for which `is_before` is true, which have to come first.
pub fn Lineup.seek(edit self, is_before: fn(Int) -> Bool) {
  @block = @blocks[1..].partition_point(block => is_before(block[0]))
  @at = @blocks[@block].partition_point(is_before)
}

pub fn Lineup.previous(self) -> Int? { @blocks[@block].get(@at - 1) }

pub fn Lineup.next(self) -> Int? {
  @blocks[@block].get(@at) else @blocks.get(@block + 1)?.first()
}

// There has to be an item after the cursor.
pub fn Lineup.remove_next(edit self) {
  if @at < @blocks[@block].size {
    @blocks[@block].remove(@at)
    return
  }

  @blocks[@block + 1].remove(0)
  if @blocks[@block + 1].is_empty() { @blocks.remove(@block + 1) }
}

// Adds an item, and leaves the cursor after it.
pub fn Lineup.insert(edit self, item: Int) {
  @blocks[@block].insert(@at, item)
  @at += 1
  if @blocks[@block].size < 2 * @block_size { return }

  rest = @blocks[@block].split_off(@block_size)
  @blocks.insert(@block + 1, rest)
  if @at > @block_size { (@block, @at) = (@block + 1, @at - @block_size) }
}
