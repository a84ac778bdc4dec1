// An inspector's request for the days that a mine hasn't reported, as it's saved.
import time
import ../share/weeks { Week, Weekday }

// The week, the mine's id, and the day on which it was sent, in the server's time zone. So there's
// only room for one a day.
pub type ReminderKey = (Week, Text, time.Date)

pub data Reminder { days: List<Weekday>, inspector_id: Text, at: Moment }
