// Undo, and the moves that give it the chance to bring back a whole trip.
import page
import ./board
import ./flight
import ./progress { UndoChance }
import ./turn

// This is from this tab's latest Start over, Play again, Back to par or Use the link.
var chance: UndoChance? = none

pub live can_restore = @chance is some(chance) and board.attempt.restored(chance) is not none
pub live is_possible = @can_restore or not (board.trip.leaps.is_empty() or board.trip.is_complete())

pub fn end_chance() { @chance = none }

pub fn replace_trip(replacement: List<Text>) {
  flight.cut_short()
  fresh = UndoChance { name: page.uuid(), discarded: board.trip.route(), replacement }
  @chance = fresh
  await turn.move_frog(newest => newest.replaced(fresh))
}

// Brings back the whole trip if there's the chance, and otherwise takes back one leap.
pub fn go_back() {
  if @can_restore and @chance is some(chance) {
    return await turn.move_frog(newest => newest.restored(chance))
  }

  flight.cut_short()
  route: List<Text> = board.trip.route()[..board.trip.leaps.size - 1]
  await turn.move_frog(newest => newest.moved_to(route))
}
