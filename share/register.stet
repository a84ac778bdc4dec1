// What the inspectorate's register says about companies and mines.
import time
import ./entries { Entries }
import ./weeks { Day, Week, Weekday }

// A form shows the message that follows each `where`.
pub type Name = Text
  where not it.is_blank() and it.char_count() <= 100, "Enter a name of up to 100 characters."

pub table CompanyKind | label: Str {
  operator            | "Mine operator"
  contractor          | "Contractor"
}

// A mine as inspectors see and edit it. The saved `Mine` has the same fields, but Stet won't send
// or accept a saved row, so that a field which is added to it later can't be read or set by a
// caller.
pub data MineDetails {
  name: Name,
  district: Name,
  operator_id: Text,
  first_day: Day,
  last_day: Day?,
}

pub fn MineDetails.dates(self) -> MineDates {
  MineDates { first_day: @first_day, last_day: @last_day }
}

fn is_between(date: time.Date, first_day: Day, last_day: Day?) -> Bool {
  first_day <= date <= (last_day else date)
}

// A mine's operator reports on each day from its first to its last, and on no other.
pub data MineDates { first_day: Day, last_day: Day? }

pub fn MineDates.days_in(self, week: Week) -> List<Weekday> {
  claim every day: Weekday {
    date = weeks.date_of(week, day)
    result.has(day) == (@first_day <= date <= (@last_day else date))
  }

  Weekday.all.filter(day => is_between(weeks.date_of(week, day), @first_day, @last_day))
}

// The days that the mine should have reported by the end of the week, and hasn't.
pub fn MineDates.missing_days(self, week: Week, reported: Entries) -> List<Weekday> {
  claim every day: Weekday {
    date = weeks.date_of(week, day)
    result.has(day)
      == (@first_day <= date <= (@last_day else date) and reported[Int(day)].is_blank())
  }

  @days_in(week).filter(day => reported[Int(day)].is_blank())
}

// A contractor is asked to sign off each week that has a day from its first to its last. This isn't
// `MineDates`, since it's a saved row and a secret, and those are sent to any contractor.
pub data ContractorDates { first_day: Day, last_day: Day? }

pub fn ContractorDates.asks_for(self, week: Week) -> Bool {
  claim result == any day: Weekday {
    date = weeks.date_of(week, day)
    @first_day <= date <= (@last_day else date)
  }

  Weekday.all.any(day => is_between(weeks.date_of(week, day), @first_day, @last_day))
}
