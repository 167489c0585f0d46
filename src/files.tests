test "runs are found wherever the chunks end" (marks: List<Bool>, chunk_size: u8) {
  var expected = "", start = 0
  for run in marks.chunks_by(is_marked => is_marked) {
    if run[0] { expected.add("MASKED {start} {run.size}\n") }
    start += run.size
  }

  var runs = Runs {}, lines = ""
  for chunk in pack(marks).chunks(1 + chunk_size % 3) { lines.add(runs.add(chunk)) }
  lines.add(runs.add([0]))
  expect lines == expected
}
