// Why the codes that the vector code gives to bytes amount to the readings of a line's words.
part of row

// The text is taken to have line breaks all around it.
spec fn byte_at(text: [u8], at: Int) -> u8 { text.get(at) else '\n' }

spec fn code_at(text: [u8], at: Int) -> u8 {
  opaque
  judge(byte_at(text, at - 2), byte_at(text, at - 1), byte_at(text, at))
}

spec fn is_usual_at(text: [u8], at: Int) -> Bool {
  code_at(text, at) <= 100 + code_offset and byte_at(text, at) < 64
}

spec fn are_usual(text: [u8], start: Int, end: Int) -> Bool {
  every at in start..end { is_usual_at(text, at) }
}

// The code of the word that ends at this byte, if one does.
spec fn word_code_at(text: [u8], at: Int) -> u8 {
  if byte_at(text, at + 1) <= ' ' { code_at(text, at) } else { hole }
}

// The readings of the words that end in this range.
spec fn found(text: [u8], start: Int, end: Int) -> [u8] {
  decreases end - start

  if end <= start { return [] }
  code = word_code_at(text, end - 1)
  found(text, start, end - 1) + if code == hole { [] } else { [code -% code_offset] }
}

proof fn found_joins(text: [u8], start: Int, middle: Int, end: Int) {
  require start <= middle <= end
  claim found(text, start, end) == found(text, start, middle) + found(text, middle, end)
  decreases end - middle

  if middle < end { found_joins(text, start, middle, end - 1) }
}

spec fn is_digit(byte: u8) -> Bool { '0' <= byte <= '9' }
spec fn is_blank(byte: u8) -> Bool { byte == ' ' or byte == '\t' or byte == '\r' }

// A usual byte is a blank, or else the last of a reading, which its code stands for.
proof fn a_usual_byte(text: [u8], at: Int) {
  require is_usual_at(text, at)
  claim {
    (byte, code) = (byte_at(text, at), code_at(text, at))
    (is_blank(byte) or is_digit(byte) or byte == '?') and (code == hole) == is_blank(byte)
  }

  claim {
    (second_last, last, byte) = (byte_at(text, at - 2), byte_at(text, at - 1), byte_at(text, at))
    code = code_at(text, at)
    if byte > ' ' and last <= ' ' {
      code == if byte == '?' { 1 } else { byte - '0' + 2 }
    } else if byte > ' ' and last < 64 and second_last <= ' ' {
      is_digit(last) and is_digit(byte) and code == 10 * (last - '0') + byte - '0' + 2
    } else if byte > ' ' and last < 64 and second_last < 64 {
      second_last == '1' and last == '0' and byte == '0' and code == 102
    } else {
      true
    }
  }
}

proof fn blanks_are_passed_over(text: [u8], start: Int, end: Int) {
  require are_usual(text, start, end), every at in start..end { byte_at(text, at) <= ' ' }
  claim found(text, start, end) == []
  decreases end - start

  if start < end { blanks_are_passed_over(text, start, end - 1) }
}

proof fn a_word_is_found(text: [u8], start: Int, end: Int) {
  require 0 <= start < end <= text.size, are_usual(text, start, end)
  require byte_at(text, start - 1) <= ' ', byte_at(text, end) <= ' '
  require every at in start..end { text[at] > ' ' }
  claim value_of(text[start..end]) is some(reading) and found(text, start, end) == [reading]

  a_usual_byte(text, start)
  if end > start + 1 { a_usual_byte(text, start + 1) }
  if end > start + 2 { a_usual_byte(text, start + 2) }
  if end > start + 3 { a_usual_byte(text, start + 3) }
}

proof fn words_are_found(text: [u8], start: Int, end: Int) {
  require 0 <= start <= end <= text.size, are_usual(text, start, end), byte_at(text, end) == '\n'
  require byte_at(text, start - 1) <= ' ' or byte_at(text, start) <= ' '
  claim is_row(text[start..end]) and found(text, start, end) == readings_in(text[start..end])
  decreases end - start

  line = text[start..end]
  prove every at in start..end { is_blank(text[at]) or is_digit(text[at]) or text[at] == '?' }

  first = start + line.word_start(0)

  blanks_are_passed_over(text, start, first)
  if first < end {
    after = start + line.word_end(first - start + 1)
    a_word_is_found(text, first, after)
    words_are_found(text, after, end)
    found_joins(text, start, first, after)
    found_joins(text, start, after, end)
  }
}

// Whether these are the codes of the words that end in the `count` bytes from `start`.
spec fn are_word_codes(codes: [u8], text: [u8], start: Int, count: Int) -> Bool {
  codes.size == 64 and every k in 0..64 {
    codes[k] == if k < count { word_code_at(text, start + k) } else { hole }
  }
}

proof fn a_vector_has_its_readings(codes: [u8], text: [u8], start: Int, count: Int) {
  require 0 <= count <= 64,
    are_word_codes(codes, text, start, count),
    are_usual(text, start, start + count)
  claim is_sparse(codes) and unpacked(codes) == found(text, start, start + count)

  prove every k in 0..32 { codes[2 * k] == hole or codes[2 * k + 1] == hole } by {
    if 2 * k + 1 < count { a_usual_byte(text, start + 2 * k + 1) }
  }

  a_prefix_has_its_readings(codes, text, start, count, 64)
}

proof fn a_prefix_has_its_readings(codes: [u8], text: [u8], start: Int, count: Int, size: Int) {
  require 0 <= count <= 64, 0 <= size <= 64, are_word_codes(codes, text, start, count)
  claim unpacked(codes[..size]) == found(text, start, start + min(size, count))
  decreases size

  if size > 0 {
    a_prefix_has_its_readings(codes, text, start, count, size - 1)
  }
}

// Whether the window has the block that begins at `start`.
spec fn is_window(window: [u8], text: [u8], start: Int) -> Bool {
  window.size == window_size
    and every k in 0..window_size { window[k] == byte_at(text, start + k - 2) }
}

// Whether these are the codes of the bytes from `start`.
spec fn are_codes(codes: [u8], text: [u8], start: Int) -> Bool {
  codes.size == 64 and every k in 0..64 { codes[k] == code_at(text, start + k) }
}

proof fn a_block_is_judged(window: [u8], front: Codes, back: Codes, text: [u8], start: Int) {
  require is_window(window, text, start),
    is_judged(front, window[..67]),
    is_judged(back, window[64..])
  claim are_codes(front, text, start) and are_codes(back, text, start + 64)
}

spec fn is_judged(codes: Codes, window: [u8]) -> Bool {
  window.size == 67
    and every k in 0..64 { codes[k] == judge(window[k], window[k + 1], window[k + 2]) }
}

// The first `count` bytes of a block are usual, and its codes have been cut down to their words'.
proof fn a_block_has_its_readings(
  front: [u8],
  back: [u8],
  text: [u8],
  from: Int,
  start: Int,
  count: Int,
) {
  require 0 <= count <= block_size, from <= start, are_usual(text, start, start + count)
  require are_word_codes(front, text, start, min(count, 64)),
    are_word_codes(back, text, start + 64, max(count - 64, 0))
  claim is_sparse(front) and is_sparse(back)
  claim found(text, from, start + count)
    == found(text, from, start) + unpacked(front) + unpacked(back)

  a_vector_has_its_readings(front, text, start, min(count, 64))
  found_joins(text, start, start + min(count, 64), start + count)
  found_joins(text, from, start, start + count)
}

proof fn usual_bytes_are_in_the_text(text: [u8], start: Int, end: Int) {
  require 0 <= start <= text.size, start <= end, are_usual(text, start, end)
  claim end <= text.size
}

proof fn a_usual_line_is_found(text: [u8], start: Int, end: Int) {
  require 0 <= start <= text.size, start <= end, are_usual(text, start, end)
  require byte_at(text, start - 1) == '\n', byte_at(text, end) == '\n'
  claim end == start + text[start..].find_or_end('\n')
  claim is_bare_row(text[start..end]) and found(text, start, end) == readings_in(text[start..end])

  words_are_found(text, start, end)
}
