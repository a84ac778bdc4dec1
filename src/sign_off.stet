// A contractor's word that it has reported all its work in a week, as it's saved.
import ../share/weeks { Week }

// The contractor's id, the week, and how many sign-offs of that week came before.
pub type SignOffKey = (Text, Week, Int)

// This has no copy of the work that it covered, since `Report.entries_at_sign_off` can tell from
// the versions. A copy would let each of a day's filings take up room for every mine.
pub data SignOff { signer_id: Text, at: Moment }

// What has become of a week's latest sign-off.
pub type Signed = with_work | no_work | changed_since
