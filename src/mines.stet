// The register of mines, which inspectors keep.
import calls { Edit }
import fields
import server/backend { Staff, Tx }
import ../share/register { MineDetails }
import ./companies
import ./lookalikes
import ./state { Mine, State }

fn details_of(mine: Mine) -> MineDetails {
  Mine { name, district, operator_id, first_day, last_day } = mine
  MineDetails { name, district, operator_id, first_day, last_day }
}

fn row_for(details: MineDetails) -> Mine {
  MineDetails { name, district, operator_id, first_day, last_day } = details
  Mine { name, district, operator_id, first_day, last_day }
}

pub data ListedMine { key id: Text, details: MineDetails, operator: Text }

pub ListedMine is fields.Fields

// Returns every mine, in order of name.
pub fn all(db: State) -> List<ListedMine> {
  db.mines.all_by(it => it.name).map(row => listed(db, row.key(), row.value()))
}

// This is for an id from a saved row, and `find` is for one from a caller.
pub fn get(db: State, id: Str) -> ListedMine {
  listed(db, id, db.mines.get(id) else panic("a mine stays in the register"))
}

pub fn name_of(db: State, id: Str) -> Text {
  db.mines.get(id)?.name else panic("a mine stays in the register")
}

pub fn find(db: State, id: Str) -> ListedMine {
  listed(db, id, db.mines.get(id) else fail calls.not_found("There's no such mine."))
}

fn listed(db: State, id: Str, mine: Mine) -> ListedMine {
  ListedMine { id, details: details_of(mine), operator: companies.name_of(db, mine.operator_id) }
}

export query list(_: Staff, db: State) -> List<ListedMine> { all(db) }

export mutation add(_: Staff, edit db: State, edit tx: Tx, mine: MineDetails) -> Text {
  id = tx.new_id()
  check_details(db, id, mine)
  db.mines.insert(id, row_for(mine))
  id
}

export mutation update(
  _: Staff,
  edit db: State,
  id: Text,
  change: Edit<MineDetails>,
) -> MineDetails {
  saved = db.mines.get(id) else fail calls.not_found()
  mine = change.over(details_of(saved))
  check_details(db, id, mine)
  if mine.operator_id != saved.operator_id and db.has_reported(saved.operator_id, id) {
    fail calls.invalid(
      "Its operator has already reported. If it was sold, give it a last day and register it again.",
      field: "operator_id",
    )
  }

  db.mines.put(id, row_for(mine))
  mine
}

fn check_details(db: State, own_id: Str, mine: MineDetails) {
  lookalikes.check_name_is_free(db, :mines, mine.name, own_id)

  if db.companies.get(mine.operator_id)?.kind != :operator {
    fail calls.invalid("Choose an operator from the register.", field: "operator_id")
  }

  if mine.last_day is some(last_day) and last_day < mine.first_day {
    fail calls.invalid("The last day can't come before the first.", field: "last_day")
  }
}
