// What's being typed, and what leaping to it would do.
import ./board
import ./forecast { forecast }
import ./trip { Trip }
import ./words

pub var draft = ""

// The trip from which the player tried to leap to the draft, and was refused. Another tab may have
// moved the frog since.
var refused_at: Trip? = none
pub live was_refused = @refused_at == board.trip

pub live target: Text = if board.is_choosing {
  @draft.trim().lower_ascii()
} else {
  board.trip.puzzle.home
}

pub live outcome = forecast(board.trip, @target)

// The page never marks a leap as refused while the rules allow it.
tested claim if @was_refused { @outcome.outlook is :waiting | :refused }

pub fn set_draft(text: Str) {
  @draft = text
  @refused_at = none
}

pub fn type_letter(letter: u8) {
  if @draft.size < words.longest { set_draft("{@draft}{Char(letter)}") }
}

pub fn erase_letter() { set_draft(@draft.first_bytes(max(@draft.size - 1, 0))) }

// Empties the field of what it held earlier, and leaves whatever has been typed since.
pub fn clear(earlier: Str) { set_draft(@draft.strip_prefix(earlier) else @draft) }

pub fn mark_refused() { @refused_at = board.trip }
