// Tells the lines of a feed that's being written again from new ones.
import xxh

const block_size = 4096

// They're kept apart so that a file of garbage isn't compared, line by line, with every reading.
pub type Repeats { readings: Hashes = Hashes {}, damaged: Hashes = Hashes {} }

pub fn Repeats.new() -> Repeats { Repeats {} }

// The feed has been replaced, and has had no new reading since.
pub fn Repeats.may_be_copy(self) -> Bool { @readings.old_blocks > 0 or @damaged.old_blocks > 0 }

// Call this when the feed has been replaced. Every line so far then counts as old.
pub fn Repeats.expect_copy(edit self) {
  @readings.make_old()
  @damaged.make_old()
}

// Returns false for a repeat, and otherwise remembers the line. After a new reading, one that's
// like an old one is just chance. A new damaged line says nothing, since a copy can be garbled.
pub fn Repeats.admit(edit self, line: [u8], is_reading: Bool) -> Bool {
  hash = xxh.xxh64(line.trim())
  edit kind = if is_reading { @readings } else { @damaged }
  if kind.find_old(hash) { return false }

  kind.add(hash)
  if is_reading { (@readings.old_blocks, @damaged.old_blocks) = (0, 0) }
  true
}

// A 64-bit hash stands for each line that has been read.
type Hashes {
  // The screen copies its state for every event, so all but the latest are in shared, sorted
  // blocks.
  blocks: List<Frozen<List<u64>>> = [],
  latest: List<u64> = [],
  // How many blocks were read before the feed was replaced, until it has a new reading.
  old_blocks: Size = 0,
  // A copy keeps its lines in order, so the search begins at the block that had the last one.
  found_in: Size = 0,
}
  claim @old_blocks <= @blocks.size

fn Hashes.add(edit self, hash: u64) {
  @latest.push(hash)
  if @latest.size == block_size { @close_block() }
}

fn Hashes.make_old(edit self) {
  if not @latest.is_empty() { @close_block() }
  @old_blocks = @blocks.size
}

fn Hashes.close_block(edit self) {
  @blocks.push(Frozen.of(@latest.sorted()))
  @latest.clear()
}

fn Hashes.find_old(edit self, hash: u64) -> Bool {
  for step in 0..@old_blocks {
    at = (@found_in + step) % @old_blocks
    block = @blocks[at].value
    if block.get(block.partition_point(other => other < hash)) == hash {
      @found_in = at
      return true
    }
  }

  false
}
