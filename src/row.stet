// Reads one row of a grid, such as "0 35 ? 100".
import ./score

pub data BadReading { word: Text }

// Adds the row's readings to the end of `cells`.
pub fn read(line: [u8], edit cells: List<u8>) {
  for word in line.words() {
    cells.push(reading(word) else fail BadReading { word: word.utf8_lossy() })
  }
}

fn reading(word: [u8]) -> u8? {
  if word == "?" { return score.missing }
  number = try word.parse_digits(10)
  if number <= 100 { u8(number) } else { none }
}
