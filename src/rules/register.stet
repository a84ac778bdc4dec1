// The rules about people, companies and mines.
part of rules

pub fn only_inspectors_name_others(before: State, after: State, edit tx: Tx) {
  holds = is_inspector(tx)
    or after.names.all_changes(before.names, (user_id, _, _) => user_id == tx.user_id)

  tx.guard_rule("only an inspector sets someone else's name", holds)
}

pub fn only_inspectors_change_the_register(before: State, after: State, edit tx: Tx) {
  holds = after.companies.all_changes(before.companies, (_, _, _) => is_inspector(tx))
    and after.mines.all_changes(before.mines, (_, _, _) => is_inspector(tx))
    and after.contractor_dates.all_changes(before.contractor_dates, (_, _, _) => is_inspector(tx))

  kept = tx.keeps_rule("only an inspector changes the register", holds)
  proved require kept
}

pub fn company_stays_as_its_kind(before: State, after: State, edit tx: Tx) {
  holds = after.companies.all_changes(before.companies, (_, was, now) => {
    was is none or now?.kind == was?.kind
  })

  kept = tx.keeps_rule("a company stays in the register, as the same kind", holds)
  proved require kept
}

pub fn mine_stays_with_an_operator(before: State, after: State, edit tx: Tx) {
  holds = after.mines.all_changes(before.mines, (_, _, now) => {
    now is some(mine) and after.companies.get(mine.operator_id)?.kind == :operator
  })

  kept = tx.keeps_rule("a mine stays in the register, with an operator", holds)
  proved require kept
}

pub fn new_name_looks_like_no_other(before: State, after: State, edit tx: Tx) {
  State { companies, mines, .. } = after
  companies_differ = companies.all_changes(before.companies, (id, was, now) => {
    company = now else return true
    was?.name == company.name
      or companies
        .all_with_key(it => it.look, look_of(company.name))
        .keys()
        .all(other => other == id)
  })

  holds = companies_differ and mines.all_changes(before.mines, (id, was, now) => {
    mine = now else return true
    was?.name == mine.name
      or mines.all_with_key(it => it.look, look_of(mine.name)).keys().all(other => other == id)
  })

  kept = tx.keeps_rule("a new name looks like no other in the register", holds)
  proved require kept
}

pub fn only_contractors_are_asked_to_sign_off(before: State, after: State, edit tx: Tx) {
  holds = after.contractor_dates.all_changes(before.contractor_dates, (id, _, now) => {
    now is none or after.companies.get(id)?.kind == :contractor
  })

  kept = tx.keeps_rule("only a contractor is asked to sign off", holds)
  proved require kept
}

pub fn only_inspectors_link(before: State, after: State, edit tx: Tx) {
  holds = after.employers.all_changes(before.employers, (_, _, _) => is_inspector(tx))

  kept = tx.keeps_rule("only an inspector links someone to a company", holds)
  proved require kept
}

pub fn mine_keeps_a_reporting_operator(before: State, after: State, edit tx: Tx) {
  holds = after.mines.all_changes(before.mines, (id, was, now) => {
    previous = was else return true
    now?.operator_id == previous.operator_id or not before.has_reported(previous.operator_id, id)
  })

  kept = tx.keeps_rule("a mine keeps an operator that has reported", holds)
  proved require kept
}
