// How long a team has to order, and what happens when its time runs out.
part of island

// A round never waits once both teams have ordered, and a clock runs exactly while it waits for a
// team that has arrived.
spec fn is_clock_right(island: Island) -> Bool {
  not (island.game.has_ordered(:top) and island.game.has_ordered(:under))
    and (island.deadline is not none)
      == (keeps_rival_waiting(island, :top) or keeps_rival_waiting(island, :under))
}

spec fn keeps_rival_waiting(island: Island, face: Face) -> Bool {
  island.teams.on(face).is_founded() and island.game.has_ordered(face.other())
}

// No order is ever left waiting by the computer, or for it.
spec fn only_people_wait(island: Island) -> Bool {
  every face: Face {
    if island.game.has_ordered(face) {
      island.teams.on(face).key is not none and island.teams.on(face.other()).computer is none
    }
  }
}

pub proof fn the_computer_hurries_nobody(island: Island, face: Face) {
  require is_clock_right(island), only_people_wait(island)
  require island.teams.on(face.other()).computer is not none

  claim island.deadline is none and not island.game.view(face).has_rival_ordered
}

// A clock that starts gives its team the whole turn time.
spec fn gives_full_time(before: Island, after: Island, now: MonotonicTime) -> Bool {
  after.turn_time == before.turn_time
    and if before.deadline is none and after.deadline is some(deadline) {
      deadline == now + before.turn_time
    } else {
      true
    }
}

// A team's time runs from when it's there and its rival has ordered, so that a team that's losing
// can't keep the game from ending.
fn Island.start_clock(edit self, face: Face, now: MonotonicTime) -> List<Message> {
  is_awaited = @teams.on(face).is_founded() and @game.has_ordered(face.other())
  if not is_awaited or @deadline is not none { return [] }
  @deadline = now + @turn_time
  [time_warning(face, @turn_time)]
}

fn time_warning(face: Face, turn_time: Duration) -> Message {
  to_team(face, notices.clock_started(turn_time))
}

pub fn Island.is_overdue(self, now: MonotonicTime) -> Bool {
  @deadline is some(deadline) and now >= deadline
}

// Plays the round without the late team's order.
pub fn Island.time_out(edit self) -> List<Message> {
  claim @game == (old @game).after_round() and @turn_time == old @turn_time

  // The team that's told that its time is up is the one that hadn't ordered.
  claim if is_clock_right(old self) and old @deadline is not none {
    result.first()?.to is some(:team(told)) and not (old @game).has_ordered(told)
  }

  late = if @game.has_ordered(:top) { Face.under } else { Face.top }
  [to_team(late, notices.time_is_up())] + @play_round()
}
