// Keeps what a review or a sign-off is based on, as its screen follows other people's changes.
// `calls.deciding_on` won't do, since it takes a change that comes with the answer to a sign-in for
// the person's own.
import calls { CallError, Seen }

// A basis is only replaced by what's shown when that can't hide a change from the person.
type Stage =
  | without_fields  // The form has never had any, so nothing can have been prepared.
  | catching_up     // They've just been warned, or their form has just been cleared.
  | held

// Declare this in the form's own view. `shown` has to differ after each change that matters.
pub helper based_on<T: Owned + Copy + Equal>(shown: T, has_fields: Bool = true) {
  var first_shown = shown
  var basis = shown
  var stage: Stage = if has_fields { :held } else { :without_fields }

  // This doesn't follow `shown`, so the server refuses the first press after any change.
  // allow(unchecked-edit): no refresh changes a basis that's held.
  pub live seen = Seen.of(@basis)

  // After a reload or Back, what was entered is only put back in a form that has the same key. A
  // form needs this one if it may look just as it did, as when a filing was taken back.
  pub live form_key = @first_shown

  // This is a task because a handler that has waited for a call has `shown` as it was before.
  task take_what_is_shown {
    run while @stage is :catching_up or (@stage is :without_fields and has_fields)

    @basis = shown
    @stage = :held
  }

  // Call this once the decision has been saved and the form reset, if there may be another.
  pub fn start_again() { @stage = :catching_up }

  // Returns the error to show. If it warns them of a change, their next press can go through.
  pub fn after_refusal(error: CallError) -> CallError {
    if error.code != "changed_elsewhere" { return error }
    @stage = :catching_up
    calls.invalid(
      "That wasn't saved, because this week has changed since you looked. Check it, and try again."
    )
  }
}

// No warning is enough if the person is moved to another company, whose week they didn't come to
// decide on. Declare this in the screen, which outlasts its form.
pub helper on_behalf_of(company_id: Text) {
  var first_company_id = company_id

  pub live has_moved = company_id != @first_company_id
}
