// Reads a line such as "hour 21:00 sun -24.5 moon 12 lit 60".
import ./forecast { Degrees, Heading, Height }
import ./night { Time }
import ./row { not_a_percentage }
import ./score { Percent }

pub data BadHeading { message: Text }

pub fn read(line: [u8]) -> Heading {
  text = line.utf8_lossy()
  (time, sun, moon, lit) = match text.words().list() {
    ["hour", t, "sun", s, "moon", m] => (t, s, m, "?")
    ["hour", t, "sun", s, "moon", m, "lit", l] => (t, s, m, l)
    else => fail bad(`expected a line like "hour 21:00 sun -24.5 moon 12 lit 60"`)
  }

  start = Time.read(time) else fail bad("{time} isn't a time from 00:00 to 23:00")
  if start.minute % 60 != 0 { fail bad("{time} isn't on the hour") }
  Heading { start, sun: height(sun), moon: height(moon), lit: lit_share(lit) }
}

// What proofs take the line to say.
pub fn heading_in(line: [u8]) -> Heading? {
  read(line) catch BadHeading(_) { none }
}

fn bad(message: Str) -> BadHeading { BadHeading { message } }

fn height(word: Str) -> Height? {
  if word == "?" { return none }
  if Degrees.read(word) is some(degrees) and Height.of(degrees) is some(known) { return known }
  fail bad("{word} isn't a height from -90 to 90, with at most two decimals, or ?")
}

fn lit_share(word: Str) -> Percent? {
  if word == "?" { return none }
  if word.parse_digits(10) is some(share) and share <= 100 { return u8(share) }
  fail bad(not_a_percentage(word))
}
