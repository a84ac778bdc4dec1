// The register of operators and contractors, which inspectors keep.
import calls { Edit }
import fields
import server/backend { Staff, Tx }
import ../share/register { CompanyKind, ContractorDates, Name }
import ../share/weeks { Day }
import ./lookalikes
import ./state { Company, State }

// A contractor's dates as a form has them. Both are blank if nothing is asked for.
pub data EnteredDates { first_day: Day?, last_day: Day? }

fn entered_dates(db: State, id: Str) -> EnteredDates {
  saved = db.contractor_dates.get(id)
  EnteredDates { first_day: saved?.first_day, last_day: saved?.last_day }
}

pub data ListedCompany { key id: Text, name: Name, kind: CompanyKind, dates: EnteredDates }

pub ListedCompany is fields.Fields

pub fn name_of(db: State, id: Str) -> Text {
  db.companies.get(id)?.name else panic("a company stays in the register")
}

fn listed(db: State, id: Str, company: Company) -> ListedCompany {
  ListedCompany { id, name: company.name, kind: company.kind, dates: entered_dates(db, id) }
}

pub fn find_contractor(db: State, id: Str) -> ListedCompany {
  if db.companies.get(id) is some(company) and company.kind is :contractor {
    return listed(db, id, company)
  }

  fail calls.not_found("There's no such contractor.")
}

export query list(_: Staff, db: State) -> List<ListedCompany> {
  db.companies.all_by(it => it.name).map(row => listed(db, row.key(), row.value()))
}

export mutation add(_: Staff, edit db: State, edit tx: Tx, name: Name, kind: CompanyKind) -> Text {
  id = tx.new_id()
  lookalikes.check_name_is_free(db, :companies, name, id)
  db.companies.insert(id, Company { name, kind })
  id
}

export mutation rename(_: Staff, edit db: State, id: Text, name: Edit<Name>) -> Name {
  var company = db.companies.get(id) else fail calls.not_found()
  company.name = name.over(company.name)
  lookalikes.check_name_is_free(db, :companies, company.name, id)
  db.companies.put(id, company)
  company.name
}

export mutation set_dates(
  _: Staff,
  edit db: State,
  id: Text,
  change: Edit<EnteredDates>,
) -> EnteredDates {
  // It only writes to a row that privacy.stet keeps secret.
  claim identical(db, State { ..old db, contractor_dates: db.contractor_dates })
  claim db.contractor_dates.differs_only_at(old db.contractor_dates, id)

  dates = change.over(find_contractor(db, id).dates)
  match (dates.first_day, dates.last_day) {
    (none, none) => db.contractor_dates.remove(id)
    (none, some(_)) => fail calls.invalid("A last day needs a first day.", field: "first_day")
    (some(first_day), some(last_day)) if last_day < first_day => {
      fail calls.invalid("The last day can't come before the first.", field: "last_day")
    }
    (some(first_day), last_day) =>
      db.contractor_dates.put(id, ContractorDates { first_day, last_day })
  }

  dates
}
