import random
import system { FakeDisk }
import ../generated
import ../model { Summary }
import ../plain_file
import ../samples
import ./cutting { probe_size }

with Fs, Disk, FileInfo, FileControl = FakeDisk.new()

fn in_parts(text: [u8], parts: Int, request: Request) -> Summary? {
  io.save("sky", text)
  read(io.open("sky"), text.size, parts, request).map(tonight => model.kept(tonight))
}

// Comments of about a probe's size before each hour, so that every one of them can be a cut.
fn spread_out(text: [u8]) -> List<u8> {
  text.replace("\nhour", "\n#{"-".repeat(probe_size)}\nhour")
}

fn expect_plain_answer_or_none(text: [u8], parts: Int, request: Request) {
  tonight = in_parts(text, parts, request) else return
  expect plain_file.outcome(() => plain_file.read(text, request)) == :accepted(tonight)
}

test "the parts of any forecast add up to what the plain version reads" (seed: u32) {
  var rng = random.new(seed)
  text = generated.grid(edit rng, "glow", 3, 2) + generated.hours(edit rng, 3, 2)
  request = generated.request(edit rng)
  expect in_parts(spread_out(text), 1 + rng.below(5), request) == plain_file.read(text, request)
}

test "no mistake gets through in a part" (seed: u32) {
  var rng = random.new(seed)
  text = generated.forecast(edit rng, 2, 2)
  damaged = spread_out(generated.damaged(edit rng, text))
  expect_plain_answer_or_none(damaged, 1 + rng.below(5), generated.request(edit rng))
}

const any_request = Request { weights: samples.plan_with([]).weights, places: [], most_tiles: 9 }

// A forecast that's cut between its two hours. A ";" stands for a line break.
fn two_parts(first: Str, second: Str) -> Summary? {
  padding = "#{"-".repeat(2 * probe_size)};"
  text = "\u{feff}hour 21:00 sun 0 moon 0;{first};{padding}hour {second};{padding}"
  in_parts(text.replace(";", "\n"), 2, any_request)
}

test "parts have to fit together" {
  expect two_parts("low;1", "22:00 sun 0 moon 0;low;2;end") is not none
  expect two_parts("low;1", each("21:00", "20:00") + " sun 0 moon 0;low;2;end") is none
  expect two_parts("low;1", "22:00 sun 0 moon 0;low;" + each("2 2;end", "2;2;end", "2")) is none
  expect two_parts("low;1;end", "22:00 sun 0 moon 0;low;2;end") is none
}

test "a row may be longer than the buffer" {
  row = "7 ".repeat(buffer_size + 9)
  text = "hour 21:00 sun -20 moon 0\naurora\n{row}\n{row}\nend"
  tonight = in_parts(text, 1, any_request) else panic("the forecast is faultless")
  expect (tonight.columns, tonight.rows) == (buffer_size + 9, 2)
}

test "a file that's cut short while it's read is an error" {
  text = "hour 21:00 sun -20 moon 0\nlow\n1\nend\n"
  io.save("sky", text)
  expect read(io.open("sky"), text.size + 1, 1, any_request) fails io.Error { reason: :busy, .. }
}
