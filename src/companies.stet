// The register of operators and contractors, which inspectors keep.
import calls { Edit }
import fields
import unicode
import server/backend { Staff, Tx }
import ../share/register { CompanyKind, Name }
import ./state { Company, State }

pub data ListedCompany { key id: Text, name: Name, kind: CompanyKind }

pub ListedCompany is fields.Fields

pub fn name_of(db: State, id: Str) -> Text {
  db.companies.get(id)?.name else panic("a company stays in the register")
}

export query list(_: Staff, db: State) -> List<ListedCompany> {
  db.companies.all_by(it => it.name).map(row => {
    Company { name, kind } = row.value()
    ListedCompany { id: row.key(), name, kind }
  })
}

export mutation add(_: Staff, edit db: State, edit tx: Tx, name: Name, kind: CompanyKind) -> Text {
  id = tx.new_id()
  check_name_is_free(db, name, id)
  db.companies.insert(id, Company { name, kind })
  id
}

export mutation rename(_: Staff, edit db: State, id: Text, name: Edit<Name>) -> Name {
  var company = db.companies.get(id) else fail calls.not_found()
  company.name = name.over(company.name)
  check_name_is_free(db, company.name, id)
  db.companies.put(id, company)
  company.name
}

fn check_name_is_free(db: State, name: Str, own_id: Str) {
  (id, other) = db.companies.find(it => it.name, unicode.name_key(name)) else return
  if id != own_id {
    fail calls.invalid("{other.name} is already in the register.", field: "name")
  }
}
