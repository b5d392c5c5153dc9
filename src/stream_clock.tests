import system { FakeDisk }
import ./samples { sample_stream }

with Fs, Disk, FileInfo, FileControl = FakeDisk.new()

fn clock_of(bytes: [u8]) -> StreamClock? {
  Fs.files["00000.MTS"] = bytes
  read_clock(io.open("00000.MTS"))
}

test "the clock is read from both ends, even if the last packet is cut short" (
  first: Ticks,
  last: Ticks,
) {
  expect clock_of(concat([sample_stream([first, 7, last]), "cut"])) == StreamClock { first, last }
}

test "a long stream's ends are found, and another file has no clock" {
  expect clock_of(sample_stream(List.filled_by(3000, at => at)))
    == StreamClock { first: 0, last: 2999 }
  expect clock_of("x".repeat(each(0, 100, 1000))) is none
}

fn runs_on(last: Ticks, first: Ticks) -> Bool {
  StreamClock { first, last: first }.follows(StreamClock { first: last, last })
}

test runs_on {
  100, 9100            => true
  100, 9101            => false
  100, 100             => false
  100, 99              => false
  ticks_per_lap - 1, 5 => true
}
