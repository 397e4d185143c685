// Finds the records that cover a block with one lookup for each prefix length, however many records
// there are.
import addr
import ./routes { Block, HasBlock }

pub type Index<T: HasBlock + Equal + Copy + Owned> {
  by_block: Map<addr.Net, List<T>>,
  pub readonly size: Size,
  pub readonly records: ProofOnly<List<T>>,
}
  claim every record in @records {
    @by_block.get(record.indexed_block()) is some(group) and group.has(record)
  }
  claim every block, group in @by_block {
    every record in group { record.indexed_block() == block and @records.has(record) }
  }

pub fn Index.of<T: HasBlock + Equal + Copy + Owned>(records: [T]) -> Index<T> {
  claim result.records == records

  var by_block = Map<addr.Net, List<T>>()
  for at, record in records {
    invariant every done in records[..at] {
      by_block.get(done.indexed_block()) is some(group) and group.has(done)
    }

    invariant every block, group in by_block {
      every member in group { member.indexed_block() == block and records.has(member) }
    }

    by_block.get_or_insert(record.indexed_block(), []).push(record)
  }

  Index { by_block, size: records.size, records: proof_only(records) }
}

// Whether they have the same blocks, and each block's records are alike, one by one.
pub fn Index.is_like<T: HasBlock + Equal + Copy + Owned>(
  self,
  other: Index<T>,
  are_alike: pure fn(T, T) -> Bool,
) -> Bool {
  claim if result {
    (every ours in @records {
      any theirs in other.records { are_alike(ours, theirs) }
    })
      and every theirs in other.records {
        any ours in @records { are_alike(ours, theirs) }
      }
  }

  other.by_block.all((block, _) => @by_block.has(block)) and @by_block.all((block, ours) => {
    other.by_block.get(block) is some(theirs) and pair_up(ours, theirs, are_alike)
  })
}

fn pair_up<T>(left: [T], right: [T], are_alike: pure fn(T, T) -> Bool) -> Bool {
  claim if result {
    (every ours in left {
      any theirs in right { are_alike(ours, theirs) }
    })
      and every theirs in right {
        any ours in left { are_alike(ours, theirs) }
      }
  }

  if left.size != right.size { return false }
  for at, ours in left {
    if not are_alike(ours, right[at]) { return false }
  }

  true
}

// Returns each block that has a record.
pub fn Index.blocks<T: HasBlock + Equal + Copy + Owned>(self) -> List<Block> {
  claim every record in @records { result.has(record.indexed_block()) }

  @by_block.filter_map((_, group) => group.first()?.indexed_block())
}

// Returns the records of exactly this block.
pub fn Index.at<T: HasBlock + Equal + Copy + Owned>(self, block: Block) -> [T] {
  claim every record in result { @records.has(record) and record.indexed_block() == block }
  claim every record in @records {
    if record.indexed_block() == block { result.has(record) }
  }

  @by_block.get(block) else []
}

// Returns the records whose blocks contain `block`, with the most specific first.
pub fn Index.covering<T: HasBlock + Equal + Copy + Owned>(self, block: Block) -> List<T> {
  claim every record in result {
    @records.has(record) and record.indexed_block().contains_net(block)
  }

  claim every record in @records {
    if record.indexed_block().contains_net(block) { result.has(record) }
  }

  var found = List<T>()
  for length in reverse 0..block.prefix_length + 1 {
    invariant every record in @records {
      if record.indexed_block().contains_net(block)
          and record.indexed_block().prefix_length >= length {
        found.has(record)
      }
    }

    if @by_block.get(enclosing(block, length)) is some(group) { found.extend(group) }
  }

  found
}

// Returns the only block of this prefix length that contains `block`.
pub fn enclosing(block: Block, length: Int) -> addr.Net {
  require 0 <= length <= block.prefix_length
  claim result.prefix_length == length and result.contains_net(block)
  claim every other: Block {
    if other.prefix_length == length and other.contains_net(block) { other == result }
  }

  addr.Net.new(block.first, length) else panic("a shorter prefix is in range too")
}
