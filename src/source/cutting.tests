import system { FakeDisk }

with Fs, Disk, FileInfo, FileControl = FakeDisk.new()

test "a cut is found on either side, within reach" {
  rows = "0\n".repeat(2 * probe_size)
  io.save("sky", "{rows}hour\n{rows}")
  file = io.open("sky")
  middle = rows.size + each(-2 * probe_size + 9, -9, 9, 2 * probe_size - 9)
  expect hour_line_near(file, middle, 2 * probe_size) == rows.size
  expect hour_line_near(file, 9, probe_size) is none
}

test first_hour_line {
  "hour"                       => 0
  "1 2\n \thour 21:00\nhour"   => 4
  "# hour hour\n1 #hour\nhour" => 20
  "low\n# hour"                => none
}
