// Decides which cut to try next, and when there are none left.
//
// A kind of cut gets turns in proportion to what its recent tries have saved. Counting bytes and
// not successes keeps the search from nibbling at code that one drop would remove.
//
// Each kind goes round the script in laps. An accepted cut can make any other one work, so a
// kind is only finished after a whole lap in which the script didn't change.
import ./cutter { Kind, Position, just_after }

pub type Lane {
  pub readonly kind: Kind,
  pub readonly start: Position = [],  // where its next cut is looked for
  is_lap_unchanged: Bool = true,
  is_finished: Bool = false,
  turns_waited: Int = 0,
  saving: F64,  // a moving average of the bytes that its tries have saved
}

// How much of the moving average the latest try makes up.
const recency = 0.125

// Waiting raises any lane's priority, so one that has been failing still gets a turn now and then.
fn Lane.priority(self) -> F64 { (@saving + 1.0) * F64(@turns_waited + 1) }

// A guess at the share of the script that a first try saves. Comments have to go first, or the
// record would credit their bytes to some other cut.
table first_guess(kind: Kind) -> F64 {
  :comments                                   => 1.0
  :drop                                       => 0.5
  :unwrap or :shorten or :simplify or :inline => 0.02
}

pub type Schedule { pub readonly lanes: List<Lane> }

pub fn Schedule.new(script_size: Size) -> Schedule {
  Schedule {
    lanes: Kind.all.map(kind => Lane { kind, saving: first_guess(kind) * F64(script_size) }),
  }
}

// Returns the index of the lane whose turn it is.
pub fn Schedule.next(self) -> Size? {
  index = try @lanes.find_max_by(lane => (not lane.is_finished, lane.priority()))
  if @lanes[index].is_finished { none } else { index }
}

pub fn Schedule.note_refused(edit self, index: Size, position: Position) {
  @take_turn(index, 0)
  @lanes[index].start = just_after(position)
}

pub fn Schedule.note_accepted(edit self, index: Size, position: Position, saved: Size) {
  @take_turn(index, saved)

  // The same position now holds another cut, such as the next halving of a number.
  @lanes[index].start = position
  for edit lane in @lanes {
    lane.is_finished = false
    lane.is_lap_unchanged = lane.start.is_empty()
  }
}

pub fn Schedule.note_end_of_lap(edit self, index: Size) {
  edit lane = @lanes[index]
  lane.is_finished = lane.is_lap_unchanged
  lane.is_lap_unchanged = true
  lane.start = []
}

fn Schedule.take_turn(edit self, index: Size, saved: Size) {
  for edit lane in @lanes { lane.turns_waited += 1 }

  edit taken = @lanes[index]
  taken.turns_waited = 0
  taken.saving += (F64(saved) - taken.saving) * recency
}
