// Tries cuts until none of them works.
import ./cutter { Cutter }
import ./progress { Progress }
import ./schedule { Schedule }

pub fn shrink(edit progress: Progress) {
  claim identical(progress.original, old progress.original)
  claim progress.original_crash == old progress.original_crash
  claim progress.best.size() <= (old progress.best).size()

  var schedule = Schedule.new()
  while schedule.next() is some(index) {
    lane = schedule.lanes[index]
    :ok(next) = Cutter.next_cut(progress.best, lane.kind, lane.start) else fail NoAnswer {}
    candidate = next else {
      schedule.note_end_of_lap(index)
      continue
    }

    if progress.offer(candidate.script, candidate.description) is :accepted {
      schedule.note_accepted(index, candidate.position)
    } else {
      schedule.note_refused(index, candidate.position)
    }
  }
}
