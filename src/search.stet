// Tries cuts until none of them works.
import tasks
import ./cutter { Cutter, Kind }
import ./progress { Progress, Verdict }
import ./schedule { Schedule }
import ./script { size_of }

pub data Attempt { kind: Kind, verdict: Verdict }
pub data History { attempts: List<Attempt>, was_interrupted: Bool = false }

// If the task is canceled, this returns early, and `progress` has the best version so far.
pub fn shrink(edit progress: Progress) -> History {
  claim identical(progress.original, old progress.original)
  claim progress.original_crash == old progress.original_crash
  claim progress.best.size() <= (old progress.best).size()

  // No version that was accepted is lost, or missing from the list of cuts.
  claim every Progress.offer(_, candidate, _) returned verdict {
    if verdict is :accepted { progress.best.size() <= size_of(candidate.source) }
  }

  claim progress.cuts.size
    == (old progress.cuts).size + Progress.offer.calls.count(call => call.result == :accepted)

  var schedule = Schedule.new(progress.best.size()), attempts = List<Attempt>()
  while schedule.next() is some(index) {
    lane = schedule.lanes[index]
    answer = Cutter.next_cut(progress.best, lane.kind, lane.start)
    if tasks.is_canceled() { return History { attempts, was_interrupted: true } }

    :ok(next) = answer else fail NoAnswer {}
    candidate = next else {
      schedule.note_end_of_lap(index)
      continue
    }

    size_before = progress.best.size()
    verdict = progress.offer(candidate.version, candidate.description)

    // A run that was cut short says nothing about its candidate.
    if verdict is not :accepted and tasks.is_canceled() {
      return History { attempts, was_interrupted: true }
    }

    attempts.push(Attempt { kind: lane.kind, verdict })
    if verdict is :accepted {
      schedule.note_accepted(index, candidate.position, size_before - progress.best.size())
    } else {
      schedule.note_refused(index, candidate.position)
    }
  }

  History { attempts }
}
