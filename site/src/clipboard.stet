// Copies something for a friend, and says how that went.
import widgets/toasts

pub table Copied | success: Str                                    | failure: Str {
  link           | "Link copied. It gives away your words so far." | "This browser wouldn't copy the link."
  result         | "Copied. It doesn't give away your words."      | "This browser wouldn't copy it."
}

pub action write(what: Copied, text: Text) {
  skip if running for what

  if await Clipboard.write(text) {
    toasts.show(what.success, kind: :success)
  } else {
    toasts.show(what.failure, kind: :error)
  }
}
