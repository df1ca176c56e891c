// Reads one row of a grid, such as "0 35 ? 100".
part proofs/row_vectors, proofs/row_words

import masks
import ./score

pub data BadReading { word: Text }

pub fn not_a_percentage(word: Str) -> Text { "{word} isn't a whole number from 0 to 100, or ?" }

// What a word stands for, if it's a reading.
spec fn value_of(word: [u8]) -> u8? {
  if word == "?" { return score.missing }
  if word.parse_digits(10) is some(number) and 0 <= number <= 100 { u8(number) } else { none }
}

pub spec fn is_row(line: [u8]) -> Bool {
  every word in line.word_list() { value_of(word) is not none }
}

// With no comment after it.
pub spec fn is_bare_row(line: [u8]) -> Bool {
  is_row(line) and every byte in line { byte <= '?' and byte != '#' }
}

pub spec fn readings_in(line: [u8]) -> [u8] {
  line.word_list().map(word => value_of(word) else score.missing)
}

// Adds the row's readings to the end of `cells`.
pub fn read(line: [u8], edit cells: List<u8>) {
  claim same as read_by_words
  claim succeeds == is_row(line)
  claim if succeeds { cells == old cells + readings_in(line) }

  size_before = cells.size
  cells.grow_by(line.size / 2 + spare_cells, 0)
  if read_usual(line, 0, edit cells[size_before..]) is some(row) and row.end == line.size {
    cells.truncate(size_before + row.count)
  } else {
    cells.truncate(size_before)
    read_by_words(line, edit cells)
  }
}

fn read_by_words(line: [u8], edit cells: List<u8>) {
  claim succeeds == is_row(line)
  claim if succeeds { cells == old cells + readings_in(line) }

  for word in line.words() {
    cells.push(reading(word) else fail BadReading { word: word.utf8_lossy() })
  }
}

fn reading(word: [u8]) -> u8? {
  claim result == value_of(word)

  if word == "?" { return score.missing }
  number = try word.parse_digits(10)
  if number <= 100 { u8(number) } else { none }
}

// A row of `count` readings, whose line ends at `end`.
pub data Row { count: Size, end: Size }

// `read_usual` needs room for this many cells after the row's own, and leaves rubbish in them.
pub const spare_cells = 3 * 64

// A block is two vectors of text. Its window also has the two bytes before it, and the one after.
const block_size = 128
const window_size = block_size + 3

// Reads the line that begins at `from` into the start of `cells`. It returns none if it runs out of
// room or meets anything unusual, such as a comment, a mistake or "007".
pub simd fn read_usual(text: [u8], from: Size, edit cells: [u8]) -> Row? {
  require from <= text.size
  proved require from == 0 or text[from - 1] == '\n'
  claim if result is some(row) {
    row.end == from + text[from..].find_or_end('\n')
      and is_bare_row(text[from..row.end])
      and row.count <= cells.size
      and cells[..row.count] == readings_in(text[from..row.end])
  }

  // A block's readings wait in `staged` for two turns, since the processor stalls if it has to
  // fetch part of a vector that it has only just stored.
  var staged = [[hole; 64]; 2], filled = [u64(0); 2], turn = 0
  var at: Int = from, count = 0, edge = [u8(0); window_size]
  while count + spare_cells <= cells.size {
    // Every byte so far was usual, and each word's reading is in `cells` or is waiting.
    invariant from <= at <= text.size and are_usual(text, from, at)
    invariant cells[..count]
        + waiting(staged[turn], filled[turn], 8)
        + waiting(staged[1 - turn], filled[1 - turn], 8)
      == found(text, from, at)

    window = if 2 <= at <= text.size - block_size - 1 {
      text[at - 2..at + block_size + 1]
    } else {
      copy_edge(text, at, edit edge)
      edge[..]
    }

    front = judge_vector(window[..67])
    back = judge_vector(window[64..])
    proof a_block_is_judged(window, front, back, text, at)
    count += unstage(staged[turn], filled[turn], edit cells[count..count + 64])
    usual = masks.bitmask_x64(k => is_usual(max(front[k], back[k]), window[k + 2] | window[k + 66]))
    if usual == u64.max_value() {
      prove every k in 0..64 { has_bit(usual, k) }
      prove every k in 0..64 { is_usual_at(text, at + k) and is_usual_at(text, at + 64 + k) }
      proof usual_bytes_are_in_the_text(text, at, at + block_size)
      proof a_block_has_its_readings(
        at_word_ends(front, window[3..67]),
        at_word_ends(back, window[67..]),
        text,
        from,
        at,
        block_size,
      )
      filled[turn] = stage(
        at_word_ends(front, window[3..67]),
        at_word_ends(back, window[67..]),
        edit staged[turn],
      )

      turn = 1 - turn
      at += block_size
      continue
    }

    // A line break is unusual too, so this is where a row ends.
    in_front = usual_bytes(front, window[2..66])
    in_back = if in_front == 64 { usual_bytes(back, window[66..130]) } else { 0 }
    if window[2 + in_front + in_back] != '\n' { return none }
    proof a_usual_line_is_found(text, from, at + in_front + in_back)
    proof a_block_has_its_readings(
      first_of(at_word_ends(front, window[3..67]), u8(in_front)),
      first_of(at_word_ends(back, window[67..]), u8(in_back)),
      text,
      from,
      at,
      in_front + in_back,
    )
    filled[turn] = stage(
      first_of(at_word_ends(front, window[3..67]), u8(in_front)),
      first_of(at_word_ends(back, window[67..]), u8(in_back)),
      edit staged[turn],
    )

    count += unstage(staged[1 - turn], filled[1 - turn], edit cells[count..count + 64])
    count += unstage(staged[turn], filled[turn], edit cells[count..count + 64])
    return Row { count, end: at + in_front + in_back }
  }

  none
}

// Copies a window that sticks out of the text, with line breaks for what isn't there.
fn copy_edge(text: [u8], at: Size, edit window: [u8; window_size]) {
  claim is_window(window, text, at)

  (start, end) = (max(at - 2, 0), min(at + block_size + 1, text.size))
  window.fill('\n')
  window[start + 2 - at..end + 2 - at].copy_from(text[start..end])
}

// Each byte of text gets a code, for the word as far as that byte. A blank's is `hole`, and a
// reading's is the reading plus 2, which wraps around to 1 for a missing one. Any other is unusual.
type Codes = [u8; 64]

const hole: u8 = 0
const code_offset: u8 = 2
const unusual: u8 = 255

// What a byte is worth as the last of a word, and one and two places before the last. The tables
// only cover bytes below 64, which is as many as one instruction can look up.
const as_ones: [u8; 64] = table_of(byte => match byte {
  '0'..='9' => byte - '0' + code_offset
  '?' => score.missing +% code_offset
  ' ' | '\t' | '\r' => hole
  else => unusual
})

const as_tens: [u8; 64] = table_of(byte => match byte {
  '0'..='9' => 10 * (byte - '0') + code_offset
  else => unusual
})

// The only usual run of three digits is 100, which also rules out any run of four.
const as_hundreds: [u8; 64] = table_of(byte => match byte {
  '1' => 100
  0..=' ' => 0
  else => unusual
})

fn table_of(worth: fn(u8) -> u8) -> [u8; 64] {
  var worths = [u8(0); 64]
  for byte in 0..64 { worths[byte] = worth(u8(byte)) }
  worths
}

// From here on there are no branches, so `&` stands for `and`.
inline fn judge_vector(window: [u8]) -> Codes {
  require window.size == 67
  claim is_judged(result, window)

  var codes = [hole; 64]
  for k in 0..64 { codes[k] = judge(window[k], window[k + 1], window[k + 2]) }
  codes
}

inline fn judge(second_last: u8, last: u8, byte: u8) -> u8 {
  alone = as_ones[Int(byte & 63)]
  (tens, hundreds) = (as_tens[Int(last & 63)], as_hundreds[Int(second_last & 63)])

  // As a reading, "?" is above 100, so it's unusual unless it's alone.
  joined = (alone -% code_offset).saturating_add(tens).saturating_add(hundreds)
  if min(last, byte) > ' ' { joined } else { alone }
}

inline fn is_usual(code: u8, byte: u8) -> Bool { (code <= 100 + code_offset) & (byte < 64) }

// How many bytes come before the first unusual one.
inline fn usual_bytes(codes: Codes, bytes: [u8]) -> Int {
  require bytes.size == 64
  claim 0 <= result <= 64 and every k in 0..result { is_usual(codes[k], bytes[k]) }

  masks.first_set_bit(~masks.bitmask_x64(k => is_usual(codes[k], bytes[k])))
}

// Keeps the codes of whole words. `next` has the byte after each.
inline fn at_word_ends(codes: Codes, next: [u8]) -> Codes {
  require next.size == 64
  claim every k in 0..64 {
    result[k] == if next[k] <= ' ' { codes[k] } else { hole }
  }

  var kept = [hole; 64]
  for k in 0..64 {
    kept[k] = if next[k] <= ' ' { codes[k] } else { hole }
  }

  kept
}

inline fn first_of(codes: Codes, count: u8) -> Codes {
  claim every k in 0..64 {
    result[k] == if k < count { codes[k] } else { hole }
  }

  var kept = [hole; 64]
  for k in 0..64 {
    kept[k] = if u8(k) < count { codes[k] } else { hole }
  }

  kept
}

// Puts a block's readings in eight groups of eight slots, each filled from its start. The result
// has a byte for each group, with as many bits set as the group has readings.
inline fn stage(front: Codes, back: Codes, edit groups: [u8]) -> u64 {
  require groups.size == 64
  claim if is_sparse(front) and is_sparse(back) {
    waiting(groups, result, 8) == unpacked(front) + unpacked(back)
  }

  slots = halve(front, back)
  closed = close_up(slots)
  for k in 0..64 { groups[k] = closed[k] -% code_offset }
  filled = masks.bitmask_x64(k => slots[k] != hole)
  proof groups_are_in_order(groups, closed, slots, filled, 8)
  filled
}

// Writes each group over the last one's empty slots, and returns how many readings there are.
inline fn unstage(groups: [u8], filled: u64, edit out: [u8]) -> Int {
  require groups.size == 64, out.size == 64
  claim 0 <= result <= 64 and out[..result] == waiting(groups, filled, 8)

  for group in 0..8 {
    invariant size_before(filled, group) <= 64
      and out[..size_before(filled, group)] == waiting(groups, filled, group)

    proof group_sizes_add_up(filled, group)
    before = (filled & ((u64(1) << (8 * group)) - 1)).count_ones()
    out.store_le64(before, groups.load_le64(8 * group))
  }

  filled.count_ones()
}

// At most one word ends in each pair of bytes, so a pair needs just one slot. No sum here is ever
// clamped. The clamps and the products spell out the two instructions that add and narrow the
// pairs.
inline fn halve(front: Codes, back: Codes) -> Codes {
  claim if is_sparse(front) and is_sparse(back) {
    unpacked(result) == unpacked(front) + unpacked(back)
  }

  var pairs = [i16(0); 64], slots = [hole; 64]
  for k in 0..32 { pairs[k] = pair_sum(front, 2 * k) }
  for k in 0..32 { pairs[32 + k] = pair_sum(back, 2 * k) }
  for k in 0..64 { slots[k] = u8(pairs[k].clamp(0, 255)) }
  proof if is_sparse(front) and is_sparse(back) {
    pairs_keep_their_readings(front, slots[..32], 32)
    pairs_keep_their_readings(back, slots[32..], 32)
    unpacked_joins(slots, 0, 32, 64)
  }

  slots
}

const all_ones: [i8; 64] = [1; 64]

inline fn pair_sum(codes: Codes, at: Int) -> i16 {
  sum = i32(codes[at]) * i32(all_ones[at]) + i32(codes[at + 1]) * i32(all_ones[at + 1])
  i16(sum.clamp(-32768, 32767))
}

// For each hole in a group of eight, how many bits to rotate its half by, and the whole group.
const half_turns: [i8; 64] = in_each_group([0, 0, 8, 8, -8, -8, 0, 0])
const group_turns: [i8; 64] = in_each_group([-8, -8, -8, -8, 0, 0, 0, 0])

fn in_each_group(pattern: [i8; 8]) -> [i8; 64] {
  var row = [i8(0); 64]
  for k in 0..64 { row[k] = pattern[k % 8] }
  row
}

// Moves the codes in each group of eight to its start, in order. Neighboring parts push their codes
// together, which leaves one run that a rotation can move: first single slots, then pairs, and then
// halves.
//
//     a_ _b c_ _d  ->  _a b_ _c d_  ->  __ab cd__  ->  abcd____
inline fn close_up(slots: Codes) -> Codes {
  claim every at in 0..64 { result[at] == after_groups(slots, at) }

  var holes = [u8(0); 64], moved = [hole; 64], turns = [u8(0); 64]
  for k in 0..64 { holes[k] = u8(1).saturating_sub(slots[k]) }
  for k in 0..32 {
    invariant every at in 0..2 * k { moved[at] == after_pairs(slots, at) }

    pair = slots.load_le16(2 * k)
    inner_slot: u16 = if k % 2 == 0 { 0xff00 } else { 0x00ff }
    moved.store_le16(2 * k, if pair & inner_slot == 0 { pair.rotate_left(8) } else { pair })
  }

  for k in 0..16 {
    invariant every at in 0..4 * k { moved[at] == after_halves(slots, at) }
    invariant every j in 0..k {
      turns.load_le32(4 * j) == u32.wrap(dot_product(holes, group_turns, 4 * j))
    }

    half = moved.load_le32(4 * k)
    spec before = moved
    moved.store_le32(4 * k, half.rotate_left(Int(dot_product(holes, half_turns, 4 * k))))
    proof a_half_is_turned(slots, holes, before, moved, k)
    turns.store_le32(4 * k, u32.wrap(dot_product(holes, group_turns, 4 * k)))
  }

  for k in 0..8 {
    invariant every at in 0..8 * k { moved[at] == after_groups(slots, at) }
    invariant every at in 8 * k..64 { moved[at] == after_halves(slots, at) }

    spec before = moved
    moved.store_le64(8 * k, moved.load_le64(8 * k).rotate_left(Int.wrap(turns.load_le64(8 * k))))
    proof a_group_is_turned(slots, holes, turns, before, moved, k)
  }

  moved
}

inline fn dot_product(a: [u8; 64], b: [i8; 64], at: Int) -> i32 {
  i32(a[at]) * i32(b[at])
    + i32(a[at + 1]) * i32(b[at + 1])
    + i32(a[at + 2]) * i32(b[at + 2])
    + i32(a[at + 3]) * i32(b[at + 3])
}
