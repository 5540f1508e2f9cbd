// Decides which cut to try next, and when there are none left.
//
// Each kind of cut goes round the script in laps. An accepted cut can make any other one work, so a
// kind is only finished after a whole lap in which the script didn't change.
import ./cutter { Kind, Position, just_after }

pub type Lane {
  pub readonly kind: Kind,
  pub readonly start: Position = [],  // where its next cut is looked for
  is_lap_unchanged: Bool = true,
  is_finished: Bool = false,
  turns_waited: Int = 0,
}

pub type Schedule { pub readonly lanes: List<Lane> }

pub fn Schedule.new() -> Schedule { Schedule { lanes: Kind.all.map(kind => Lane { kind }) } }

// Returns the index of the lane whose turn it is.
pub fn Schedule.next(self) -> Size? {
  index = try @lanes.find_max_by(lane => (not lane.is_finished, lane.turns_waited))
  if @lanes[index].is_finished { none } else { index }
}

pub fn Schedule.note_refused(edit self, index: Size, position: Position) {
  @take_turn(index)
  @lanes[index].start = just_after(position)
}

pub fn Schedule.note_accepted(edit self, index: Size, position: Position) {
  @take_turn(index)

  // The same position now holds another cut, such as the next halving of a number.
  @lanes[index].start = position
  for edit lane in @lanes {
    lane.is_finished = false
    lane.is_lap_unchanged = lane.start.is_empty()
  }
}

pub fn Schedule.note_end_of_lap(edit self, index: Size) {
  edit lane = @lanes[index]
  lane.is_finished = lane.is_lap_unchanged
  lane.is_lap_unchanged = true
  lane.start = []
}

fn Schedule.take_turn(edit self, index: Size) {
  for edit lane in @lanes { lane.turns_waited += 1 }
  @lanes[index].turns_waited = 0
}
