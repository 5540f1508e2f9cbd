// Plays some turns in which each try of a kind saves what `saved_by` says. Returns who had them.
fn play(edit schedule: Schedule, turns: Int, saved_by: fn(Kind) -> Size) -> List<Kind> {
  var kinds = List<Kind>()
  for _ in 0..turns {
    index = schedule.next() else panic("the search ended")
    kind = schedule.lanes[index].kind
    kinds.push(kind)
    saved = saved_by(kind)
    if saved > 0 {
      schedule.note_accepted(index, [0], saved)
    } else {
      schedule.note_refused(index, [0])
    }
  }

  kinds
}

test "comments go first, and then statements" {
  var schedule = Schedule.new(each(3, 1_000_000))
  expect play(edit schedule, 2, _ => 0) == [:comments, :drop]
}

test "the kind that works gets most turns, and the others still get some" {
  working = each(Kind.all)
  var schedule = Schedule.new(1000)
  _ = play(edit schedule, 300, kind => if kind == working { 50 } else { 0 })
  turns = play(edit schedule, 200, kind => if kind == working { 50 } else { 0 })
  expect turns.count(kind => kind == working) > 160
  expect Kind.all.all(kind => turns.has(kind))
}

test "a kind loses its place once another works in its stead" {
  var schedule = Schedule.new(1000)
  _ = play(edit schedule, 300, kind => if kind == :drop { 50 } else { 0 })
  turns = play(edit schedule, 200, kind => if kind == :unwrap { 50 } else { 0 })
  expect turns[100..].count(kind => kind == :unwrap) > 80
}

test "large savings count for more than small ones" {
  var schedule = Schedule.new(1000)
  _ = play(edit schedule, 300, kind => if kind == :drop { 200 } else { 2 })
  turns = play(edit schedule, 300, kind => if kind == :drop { 200 } else { 2 })
  expect turns.count(kind => kind == :drop) > 240
}

// Each kind has three cuts, and `works` says which of the tries are accepted.
test "the search ends, and not before each cut was refused on the last version" (
  works: List<Bool>,
) {
  var schedule = Schedule.new(100), tries = 0, refused = Set<(Kind, Int)>()
  while schedule.next() is some(index) {
    lane = schedule.lanes[index]
    cuts: List<Position> = [[0], [1], [2]]
    position = cuts.first_where(cut => cut >= lane.start) else {
      schedule.note_end_of_lap(index)
      continue
    }

    if works.get(tries) == true {
      refused = Set()
      schedule.note_accepted(index, position, 1)
    } else {
      refused.add((lane.kind, position[0]))
      schedule.note_refused(index, position)
    }

    tries += 1
  }

  expect refused.size == 3 * Kind.all.size
}
