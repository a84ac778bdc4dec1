// Keeps what a review or a sign-off is based on. `calls.deciding_on` won't do, since it takes a
// change that comes with the answer to a sign-in for the person's own.
import calls { CallError, Seen }

// `seen` doesn't follow `shown`, so the server refuses the first press after any change.
pub helper based_on<T: Owned + Copy + Equal>(shown: T) {
  var known = shown
  var times_caught_up = 0

  // allow(unchecked-edit): no refresh changes `known`.
  pub live seen = Seen.of(@known)

  // A handler that has waited for a call still has `shown` as it was before the answer.
  task take_what_is_shown {
    restart on @times_caught_up

    @known = shown
  }

  // Only call this once they've been warned, or while their form is blank.
  pub fn catch_up() { @times_caught_up += 1 }

  // Returns the error to show. If it warns them of a change, their next press can go through.
  pub fn after_refusal(error: CallError) -> CallError {
    if error.code != "changed_elsewhere" { return error }
    catch_up()
    calls.invalid(
      "That wasn't saved, because this week has changed since you looked. Check it, and try again."
    )
  }
}
