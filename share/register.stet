// What the inspectorate's register says about companies and mines.
import ./weeks { Day, Week, Weekday }

// A form shows the message that follows each `where`.
pub type Name = Text
  where not it.is_blank() and it.char_count() <= 100, "Enter a name of up to 100 characters."

pub table CompanyKind | label: Str {
  operator            | "Mine operator"
  contractor          | "Contractor"
}

// A mine's operator reports on each day from its first to its last, and on no other.
pub data MineDates { first_day: Day, last_day: Day? }

pub fn MineDates.days_in(self, week: Week) -> List<Weekday> {
  claim every day: Weekday {
    date = weeks.date_of(week, day)
    result.has(day) == (@first_day <= date <= (@last_day else date))
  }

  Weekday.all.filter(day => {
    date = weeks.date_of(week, day)
    @first_day <= date and date <= (@last_day else date)
  })
}

// A contractor is asked to sign off each week that has a day from its first to its last.
pub data ContractorDates { first_day: Day, last_day: Day? }

pub fn ContractorDates.asks_for(self, week: Week) -> Bool {
  claim result == any day: Weekday {
    date = weeks.date_of(week, day)
    @first_day <= date <= (@last_day else date)
  }

  Weekday.all.any(day => {
    date = weeks.date_of(week, day)
    @first_day <= date and date <= (@last_day else date)
  })
}
