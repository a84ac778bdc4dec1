// What the server saves, and the rules that it follows. Rows are held in memory, and each change is
// synced to a log on disk before the reply is sent.
import unicode
import server/members
import server/saved_state
import server/store
import ../share/register { CompanyKind, Name }
import ../share/weeks { Day }
import ./roles { Role }

pub data Company { name: Name, kind: CompanyKind }

pub data CompanyIndexes { name: store.Index<Text> }

pub CompanyIndexes is store.Indexes<Text, Company> {
  fn add_keys(edit self, _id: Text, company: Company) {
    @name.add_unique(unicode.name_key(company.name))
  }
}

// A mine is asked to report on each day from its first to its last.
pub data Mine { name: Name, district: Name, operator_id: Text, first_day: Day, last_day: Day? }

pub data MineIndexes { name: store.Index<Text>, operator: store.Index<Text> }

pub MineIndexes is store.Indexes<Text, Mine> {
  fn add_keys(edit self, _id: Text, mine: Mine) {
    @name.add_unique(unicode.name_key(mine.name))
    @operator.add(mine.operator_id)
  }
}

pub type State {
  // By user id. Show these to others, and not email addresses.
  pub names: store.Table<Text, Name> = store.Table(),
  pub companies: store.Table<Text, Company, store.InMemory, CompanyIndexes> = store.Table(),
  pub employers: store.Table<Text, Text> = store.Table(),  // a reporter's company, by user id
  pub mines: store.Table<Text, Mine, store.InMemory, MineIndexes> = store.Table(),
}

pub State is store.Tables

pub const database = saved_state.Database<State>.new()

// Users sign in with an email address that they've shown is theirs. Their session is in a cookie.
pub const store_options: saved_state.Options = saved_state.Options {
  members: members.Options {
    token_transport: :cookie,
    names: :confirmed_emails,
    top_role: Role.admin.rank(),  // so that an admin who leaves can be removed by another
  },
}

pub State is saved_state.Stored {
  keeps_members = true
  keeps_jobs = true
  staff_role = Role.inspector.rank()  // The lowest rank for an export that takes `Staff`.

  // This runs after every change. If a rule is broken, nothing is saved. Each `proved require` has
  // `stet prove` show that no mutation breaks the rule above it.
  fn rules(before: State, after: State, edit tx: saved_state.Tx) {
    State { names, companies, employers, mines } = after
    is_inspector = tx.role >= Role.inspector.rank()

    only_own_name = names.all_changes(before.names, (user_id, _, _) => user_id == tx.user_id)
    tx.guard_rule("only an inspector sets someone else's name", only_own_name or is_inspector)

    keeps_register = companies.all_changes(before.companies, (_, _, _) => is_inspector)
      and mines.all_changes(before.mines, (_, _, _) => is_inspector)
    kept_register = tx.keeps_rule("only an inspector changes the register", keeps_register)
    proved require kept_register

    keeps_kind = companies.all_changes(before.companies, (_, was, now) => {
      was is none or now?.kind == was?.kind
    })

    kept_kind = tx.keeps_rule("a company stays in the register, as the same kind", keeps_kind)
    proved require kept_kind

    has_operator = mines.all_changes(before.mines, (_, _, now) => {
      now is some(mine) and companies.get(mine.operator_id)?.kind == :operator
    })

    kept_operator = tx.keeps_rule("a mine stays in the register, with an operator", has_operator)
    proved require kept_operator

    only_inspectors_link = employers.all_changes(before.employers, (_, _, _) => is_inspector)
    kept_links = tx.keeps_rule("only an inspector links someone to a company", only_inspectors_link)
    proved require kept_links
  }
}
