// Tries cuts until none of them works.
import ./cutter { Cutter, Kind }
import ./progress { Progress, Verdict }
import ./schedule { Schedule }

pub data Attempt { kind: Kind, verdict: Verdict }

// Returns all that it tried, in order.
pub fn shrink(edit progress: Progress) -> List<Attempt> {
  claim identical(progress.original, old progress.original)
  claim progress.original_crash == old progress.original_crash
  claim progress.best.size() <= (old progress.best).size()

  var schedule = Schedule.new(progress.best.size()), attempts = List<Attempt>()
  while schedule.next() is some(index) {
    lane = schedule.lanes[index]
    :ok(next) = Cutter.next_cut(progress.best, lane.kind, lane.start) else fail NoAnswer {}
    candidate = next else {
      schedule.note_end_of_lap(index)
      continue
    }

    size_before = progress.best.size()
    verdict = progress.offer(candidate.script, candidate.description)
    attempts.push(Attempt { kind: lane.kind, verdict })
    if verdict is :accepted {
      schedule.note_accepted(index, candidate.position, size_before - progress.best.size())
    } else {
      schedule.note_refused(index, candidate.position)
    }
  }

  attempts
}
