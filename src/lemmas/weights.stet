// The weights that src/counting.stet works out, and why each step of that work is right.
import ./hall { is_subset }

// Whether the sets in first..first + size are those that differ from `first` only in some low bits.
pub spec fn is_block(first: Int, size: Int) -> Bool {
  0 <= first
    and 0 < size
    and first + size <= 1 << 62
    and size & (size - 1) == 0
    and first & (size - 1) == 0
}

pub proof fn halves_are_blocks(first: Int, size: Int) {
  require is_block(first, size), size > 1
  claim size % 2 == 0 and is_block(first, size / 2) and is_block(first + size / 2, size / 2)
}

pub proof fn halves_share_subsets(first: Int, half: Int, set: Int, part: Int) {
  require is_block(first, 2 * half), first <= set < first + half, first <= part < first + half
  claim is_subset(part, set + half) == is_subset(part, set)

  prove part & half == 0 by bits
  prove set + half == set | half by bits
}
