// Reads one row of a grid, such as "0 35 ? 100". Most of a run's time is spent here.
import masks
import ./score

pub data BadReading { word: Text }

// Adds the row's readings to the end of `cells`.
pub fn read(line: [u8], edit cells: List<u8>) {
  tested claim same as read_by_words

  if not read_by_blocks(line, edit cells) { read_by_words(line, edit cells) }
}

fn read_by_words(line: [u8], edit cells: List<u8>) {
  for word in line.words() {
    cells.push(reading(word) else fail BadReading { word: word.utf8_lossy() })
  }
}

fn reading(word: [u8]) -> u8? {
  if word == "?" { return score.missing }
  number = try word.parse_digits(10)
  if number <= 100 { u8(number) } else { none }
}

const block_size = 64

// What `judge` says of a byte, if it isn't the end of a reading.
const nothing: u8 = 254
const unusual: u8 = 253

// Judges 64 bytes at once, and keeps the readings that end among them. If it meets anything
// unusual, such as a mistake or "007", it returns false and leaves `cells` as they were.
simd fn read_by_blocks(line: [u8], edit cells: List<u8>) -> Bool {
  // The spaces give every byte of every block two neighbors before it and one after.
  size = line.size.round_up(block_size)
  var text = List.filled(size + 3, u8(' '))
  text[2..2 + line.size].copy_from(line)

  size_before = cells.size
  for at in 0..size by block_size {
    window = text[at..at + block_size + 3]
    var judged = [nothing; block_size]
    for k in 0..block_size {
      judged[k] = judge(window[k], window[k + 1], window[k + 2], window[k + 3])
    }

    if masks.bitmask_x64(k => judged[k] == unusual) != 0 {
      cells.truncate(size_before)
      return false
    }

    var ends = masks.bitmask_x64(k => judged[k] != nothing)
    while ends != 0 {
      cells.push(judged[masks.first_set_bit(ends)])
      ends = masks.clear_first_set_bit(ends)
    }
  }

  true
}

// Returns the reading that ends at `byte`, or `nothing` or `unusual`. It has no branches, so `&`
// and `|` stand for `and` and `or`, and its sums wrap in the lanes where they aren't used.
inline fn judge(second_last: u8, last: u8, byte: u8, next: u8) -> u8 {
  (hundreds, tens, ones) = (second_last -% '0', last -% '0', byte -% '0')

  // The only usual run of three digits is 100, which also rules out any run of four.
  is_third_digit = (hundreds < 10) & (tens < 10) & (ones < 10)
  is_hundred = (hundreds == 1) & (tens == 0) & (ones == 0)
  is_gap = (byte == '?') & is_blank(last) & is_blank(next)
  is_usual = is_hundred | ((ones < 10) & (not is_third_digit)) | is_gap | is_blank(byte)

  number = ones +% (if tens < 10 { tens *% 10 } else { 0 }) +% (if is_hundred { 100 } else { 0 })
  value = if is_gap { score.missing } else { number }
  ended = if is_blank(next) & (not is_blank(byte)) { value } else { nothing }
  if is_usual { ended } else { unusual }
}

inline fn is_blank(byte: u8) -> Bool { (byte == ' ') | (byte == '\t') }
