// Tries cuts until none of them works.
import tasks
import ./cutter { Cutter, Kind, Position }
import ./progress { Progress, Verdict }
import ./schedule { Schedule }
import ./script { Place, Script, size_of }

pub data Attempt { kind: Kind, verdict: Verdict }
pub type Ending = no_cut_left | interrupted | cutter_failed
pub data History { attempts: List<Attempt>, ending: Ending = :no_cut_left }

// If Python's process dies, the call panics.
fn ask_cutter(script: Script, kind: Kind, start: Position, kept: [Place]) -> Cutter.next_cut {
  tasks.isolated(() => Cutter.next_cut(script, kind, start, kept)) catch _ { :malformed }
}

// However this ends, `progress` has the best version so far.
pub fn shrink(edit progress: Progress) -> History {
  claim never uses Cutter except [ask_cutter]
  claim identical(progress.original, old progress.original)
  claim progress.original_crash == old progress.original_crash
  claim progress.setup.watch == old progress.setup.watch
  claim progress.best.size() <= (old progress.best).size()

  // No version that was accepted is lost, or missing from the list of cuts.
  claim every Progress.offer(_, candidate, _) returned verdict {
    if verdict is :accepted { progress.best.size() <= size_of(candidate.source) }
  }

  claim progress.cuts.size
    == (old progress.cuts).size + Progress.offer.calls.count(call => call.result == :accepted)

  kept = progress.original_crash.kept.map(statement => statement.place)
  var schedule = Schedule.new(progress.best.size()), attempts = List<Attempt>()
  while schedule.next() is some(index) {
    lane = schedule.lanes[index]
    answer = ask_cutter(progress.best, lane.kind, lane.start, kept)
    if tasks.is_canceled() { return History { attempts, ending: :interrupted } }

    :ok(next) = answer else return History { attempts, ending: :cutter_failed }
    candidate = next else {
      schedule.note_end_of_lap(index)
      continue
    }

    size_before = progress.best.size()
    verdict = progress.offer(candidate.version, candidate.description)

    // A run that was cut short says nothing about its candidate.
    if verdict is not :accepted and tasks.is_canceled() {
      return History { attempts, ending: :interrupted }
    }

    attempts.push(Attempt { kind: lane.kind, verdict })
    if verdict is :accepted {
      schedule.note_accepted(index, candidate.position, size_before - progress.best.size())
    } else {
      schedule.note_refused(index, candidate.position)
    }
  }

  History { attempts }
}
