// Why the vector code packs a block's readings in order.
part of row

// The readings that some codes stand for, leaving out the holes.
spec fn unpacked(codes: [u8]) -> [u8] {
  claim result.size <= codes.size

  last = codes.last() else return []
  unpacked(codes[..codes.size - 1]) + if last == hole { [] } else { [last -% code_offset] }
}

proof fn unpacked_joins(codes: [u8], start: Int, middle: Int, end: Int) {
  require 0 <= start <= middle <= end <= codes.size
  claim unpacked(codes[start..end]) == unpacked(codes[start..middle]) + unpacked(codes[middle..end])
  decreases end

  if middle < end { unpacked_joins(codes, start, middle, end - 1) }
}

// The readings in the first `count` groups of a block that's staged.
spec fn waiting(groups: [u8], filled: u64, count: Int) -> [u8] {
  require groups.size == 64, 0 <= count <= 8

  if count == 0 { return [] }
  start = 8 * (count - 1)
  waiting(groups, filled, count - 1) + groups[start..start + group_size(filled, count - 1)]
}

spec fn group_size(filled: u64, group: Int) -> Int {
  require 0 <= group < 8
  claim 0 <= result <= 8

  byte_of(filled, group).count_ones()
}

// How many readings the first `count` groups have.
spec fn size_before(filled: u64, count: Int) -> Int {
  require 0 <= count <= 8

  if count == 8 {
    filled.count_ones()
  } else {
    (filled & ((u64(1) << (8 * count)) - 1)).count_ones()
  }
}

proof fn group_sizes_add_up(filled: u64, group: Int) {
  require 0 <= group < 8
  claim size_before(filled, group + 1)
      == size_before(filled, group) + group_size(filled, group) by {
    cases group
  }

  claim 0 <= size_before(filled, group) <= 8 * group
}

// How many of the `count` slots from `start` aren't holes.
spec fn rank(slots: [u8], start: Int, count: Int) -> Int {
  require 0 <= start <= slots.size - 8

  Int(count > 0 and slots[start] != hole)
    + Int(count > 1 and slots[start + 1] != hole)
    + Int(count > 2 and slots[start + 2] != hole)
    + Int(count > 3 and slots[start + 3] != hole)
    + Int(count > 4 and slots[start + 4] != hole)
    + Int(count > 5 and slots[start + 5] != hole)
    + Int(count > 6 and slots[start + 6] != hole)
    + Int(count > 7 and slots[start + 7] != hole)
}

// Whether the group at `start` has its slots' codes in order, from its beginning.
spec fn is_closed_up(closed: [u8], slots: [u8], start: Int) -> Bool {
  require closed.size == 64, slots.size == 64, 0 <= start <= 56

  every k in 0..8 {
    if slots[start + k] != hole { closed[start + rank(slots, start, k)] == slots[start + k] }
  }
}

// What's in a slot after each of the three moves of `close_up`.
spec fn after_pairs(slots: [u8], at: Int) -> u8 {
  require slots.size == 64, 0 <= at < 64

  inner = at / 4 * 4 + if at % 4 < 2 { 1 } else { 2 }
  if slots[inner] == hole { slots[at + 1 - 2 * (at % 2)] } else { slots[at] }
}

spec fn after_halves(slots: [u8], at: Int) -> u8 {
  require slots.size == 64, 0 <= at < 64

  half = at / 4 * 4
  turn = if at % 8 < 4 { 4 - holes_in_pair(slots, half + 2) } else { holes_in_pair(slots, half) }
  after_pairs(slots, half + (at + turn) % 4)
}

spec fn after_groups(slots: [u8], at: Int) -> u8 {
  require slots.size == 64, 0 <= at < 64

  group = at / 8 * 8
  after_halves(
    slots,
    group + (at + holes_in_pair(slots, group) + holes_in_pair(slots, group + 2)) % 8,
  )
}

spec fn holes_in_pair(slots: [u8], at: Int) -> Int {
  require 0 <= at < slots.size - 1

  Int(slots[at] == hole) + Int(slots[at + 1] == hole)
}

proof fn three_moves_close_up(closed: [u8], slots: [u8], group: Int) {
  require closed.size == 64, slots.size == 64, 0 <= group < 8
  require every at in 0..64 { closed[at] == after_groups(slots, at) }
  claim is_closed_up(closed, slots, 8 * group)

  prove every k in 0..8 {
    if slots[8 * group + k] != hole {
      after_groups(slots, 8 * group + rank(slots, 8 * group, k)) == slots[8 * group + k]
    }
  }
}

// Rotating a word by whole bytes moves each of them that many places.
proof fn a_half_turns(half: u32, bits: Int, places: Int) {
  require 0 <= places <= 4, bits == -8 * places or bits == 32 - 8 * places
  claim every k in 0..4 {
    byte_of(half.rotate_left(bits), k) == byte_of(half, (k + places) % 4)
  }
}

proof fn a_group_turns(group: u64, turn: u64, places: Int) {
  require 0 <= places <= 4, turn == u32.wrap(-8 * places)
  claim every k in 0..8 {
    byte_of(group.rotate_left(Int.wrap(turn)), k) == byte_of(group, (k + places) % 8)
  }
}

proof fn a_half_is_turned(slots: Codes, holes: Codes, before: Codes, after: Codes, k: Int) {
  require 0 <= k < 16, every at in 0..64 { holes[at] == Int(slots[at] == hole) }
  require every at in 4 * k..4 * k + 4 { before[at] == after_pairs(slots, at) }
  require after.load_le32(4 * k)
    == before.load_le32(4 * k).rotate_left(Int(dot_product(holes, half_turns, 4 * k)))
  claim every at in 4 * k..4 * k + 4 { after[at] == after_halves(slots, at) }

  half = before.load_le32(4 * k)
  places = if k % 2 == 0 {
    4 - holes_in_pair(slots, 4 * k + 2)
  } else {
    holes_in_pair(slots, 4 * k)
  }

  bits = Int(dot_product(holes, half_turns, 4 * k))
  a_half_turns(half, bits, places)
  prove every j in 0..4 { byte_of(half, j) == before[4 * k + j] }
  prove every j in 0..4 { after[4 * k + j] == byte_of(half.rotate_left(bits), j) }
  prove every j in 0..4 {
    after[4 * k + j] == after_pairs(slots, 4 * k + (j + places) % 4)
  }

  prove every at in 4 * k..4 * k + 4 { after[at] == after_halves(slots, at) } by {
    prove after[4 * k + (at - 4 * k)] == after_pairs(slots, 4 * k + (at - 4 * k + places) % 4)
  }
}

proof fn a_group_is_turned(
  slots: Codes,
  holes: Codes,
  turns: Codes,
  before: Codes,
  after: Codes,
  k: Int,
) {
  require 0 <= k < 8, every at in 0..64 { holes[at] == Int(slots[at] == hole) }
  require every j in 0..16 {
    turns.load_le32(4 * j) == u32.wrap(dot_product(holes, group_turns, 4 * j))
  }

  require every at in 8 * k..8 * k + 8 { before[at] == after_halves(slots, at) }
  require after.load_le64(8 * k)
    == before.load_le64(8 * k).rotate_left(Int.wrap(turns.load_le64(8 * k)))
  claim every at in 8 * k..8 * k + 8 { after[at] == after_groups(slots, at) }

  (group, turn) = (before.load_le64(8 * k), turns.load_le64(8 * k))
  places = holes_in_pair(slots, 8 * k) + holes_in_pair(slots, 8 * k + 2)
  prove dot_product(holes, group_turns, 8 * k) == -8 * places
      and dot_product(holes, group_turns, 8 * k + 4) == 0 by {
    cases k
  }

  a_group_turns(group, turn, places)
  loaded_word_has_bytes(before, 8 * k)
  loaded_word_has_bytes(after, 8 * k)
  prove every j in 0..8 {
    after[8 * k + j] == after_halves(slots, 8 * k + (j + places) % 8)
  }
}

// Whether at most one word ends in each pair of bytes.
spec fn is_sparse(codes: [u8]) -> Bool {
  codes.size == 64 and every k in 0..32 { codes[2 * k] == hole or codes[2 * k + 1] == hole }
}

proof fn pairs_keep_their_readings(codes: [u8], slots: [u8], count: Int) {
  require is_sparse(codes), slots.size == 32, 0 <= count <= 32
  require every k in 0..32 { slots[k] == codes[2 * k] + codes[2 * k + 1] }
  claim unpacked(slots[..count]) == unpacked(codes[..2 * count])
  decreases count

  if count > 0 { pairs_keep_their_readings(codes, slots, count - 1) }
}

proof fn a_group_is_in_order(groups: [u8], closed: [u8], slots: [u8], start: Int, count: Int) {
  require groups.size == 64, closed.size == 64, slots.size == 64, 0 <= start <= 56, 0 <= count <= 8
  require is_closed_up(closed, slots, start),
    every k in 0..64 { groups[k] == closed[k] -% code_offset }
  claim groups[start..start + rank(slots, start, count)] == unpacked(slots[start..start + count])
  decreases count

  if count > 0 {
    a_group_is_in_order(groups, closed, slots, start, count - 1)
    prove rank(slots, start, count)
      == rank(slots, start, count - 1) + Int(slots[start + count - 1] != hole)
  }
}

proof fn groups_are_in_order(groups: [u8], closed: [u8], slots: [u8], filled: u64, count: Int) {
  require groups.size == 64, closed.size == 64, slots.size == 64, 0 <= count <= 8
  require every k in 0..64 { closed[k] == after_groups(slots, k) }
  require every k in 0..64 { groups[k] == closed[k] -% code_offset }
  require every k in 0..64 { has_bit(filled, k) == (slots[k] != hole) }
  claim waiting(groups, filled, count) == unpacked(slots[..8 * count])
  decreases count

  if count > 0 {
    group = count - 1
    groups_are_in_order(groups, closed, slots, filled, group)
    three_moves_close_up(closed, slots, group)
    a_group_is_in_order(groups, closed, slots, 8 * group, 8)
    prove group_size(filled, group) == rank(slots, 8 * group, 8)
    unpacked_joins(slots, 0, 8 * group, 8 * count)
  }
}
