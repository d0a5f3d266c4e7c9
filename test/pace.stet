// Compares the times of two writes in one run, so that the machine's speed doesn't matter.
import fixedwidth { File, FileLayout, Format, Record }

pub data Load { file: FileLayout, records: List<Record> }

// Returns the file for `load`. It panics if that takes over `most` times as long as `baseline`, in
// each of three tries, since one try can be slowed by whatever else is running.
pub fn write_within(name: Str, load: Load, most: Int, baseline: Load) -> File {
  for _ in 0..3 {
    (_, usual) = timed(baseline)
    (written, taken) = timed(load)
    Console.print("{name}: {taken}, against {usual}")
    if taken <= usual * most { return written }
  }

  panic("{name}: takes over {most} times as long as its baseline")
}

fn timed(load: Load) -> (File, Duration) {
  format = Format(load.file)
  start = Clock.monotonic()
  written = format.write(load.records)
  (written, Clock.monotonic() - start)
}
