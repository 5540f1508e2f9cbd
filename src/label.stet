// The comment that --label puts above the result, to tell a partner which error to expect.
import ./progress { Progress }
import ./record
import ./runner { Crash }

const byte_order_mark: [u8; 3] = [0xef, 0xbb, 0xbf]

fn line_for(crash: Crash) -> Text {
  "# Fails at {record.describe_failure(crash, is_labelled: true)}\n"
}

// Returns the contents of smallest.py.
pub fn result_file(progress: Progress, is_labelled: Bool) -> List<u8> {
  source = progress.best.source()
  if not is_labelled { return source }

  // Python only allows the mark at the very start of a file.
  start = if source.starts_with(byte_order_mark) { byte_order_mark.size } else { 0 }
  concat([source[..start], line_for(progress.best_crash), source[start..]])
}

// Whether the result can take its label, and still be the same script.
pub fn fits(progress: Progress) -> Bool {
  reads_as_written(progress, result_file(progress, is_labelled: true))
}

// Python looks for `coding: NAME` in a file's first two lines. A message may read like that, and
// the label may push the script's own out of reach.
fn reads_as_written(progress: Progress, labelled: [u8]) -> Bool {
  code = runner.decode(progress.best.source()) else return false
  runner.decode(labelled) == line_for(progress.best_crash) + code
}
