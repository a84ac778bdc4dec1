// Reports on the days before a mine's first, and after its last.
import extra/data_table { Query }
import server/scenarios
import ./cast { add_mine, days, new_year, report, set_dates }
import ./check_in
import ./docket
import ./main { play }
import ./reports
import ./reviews { stages }

with scenarios

test "a former operator can't clear a finding on a day after the mine's last" {
  play(() => {
    c = cast.set_up()
    set_dates(c, c.kestrel, last_day: "2026-12-30")
    report(c.hal, c.kestrel, "...h...", week: new_year)
    expect report(c.olga, c.kestrel, "IIIW...", week: new_year) fails e
      and e.message
        == "You can't change Thursday. Kestrel's first day is Jan 6, 2025, and its last is Dec 30, 2026."
    expect c.olga.send(Server.reports.one(c.kestrel, new_year)).versions.is_empty()
    expect stages(c, c.kestrel, week: new_year) == "...S..."

    report(c.olga, c.kestrel, "III....", week: new_year)
    own = c.olga.send(Server.check_in.overview(new_year)).weeks[0]
    expect own.rows.map(row => (row.mine.name, row.missing_days)) == [("Kestrel", 0)]
    expect c.ines.send(Server.docket.list(:to_review, Query {})).total == 1
  })
}

test "nor can an operator report on a day before the mine's first" {
  play(() => {
    c = cast.set_up()
    falcon = add_mine(c, c.orecorp, "Falcon", first_day: "2026-12-31")
    expect report(c.olga, falcon, "..W....", week: new_year) fails e
      and e.message == "You can't change Wednesday. Falcon's first day is Dec 31, 2026."
    report(c.olga, falcon, "...IIII", week: new_year)
  })
}

test "days that were reported before the dates moved stay, and the others can be amended" {
  play(() => {
    c = cast.set_up()
    heron = add_mine(c, c.orecorp, "Heron")
    report(c.olga, heron, "IIIIIII", week: new_year)
    set_dates(c, heron, last_day: "2026-12-30")
    report(c.olga, heron, "MIIIIII", week: new_year)
    for letters in ["MIIIWII", "MIII.II"] {
      expect report(c.olga, heron, letters, week: new_year) fails e
        and e.message.starts_with("You can't change Friday.")
    }

    expect c.olga.send(Server.reports.one(heron, new_year)).entries == days("MIIIIII")
    report(c.hal, heron, "....h..", week: new_year)
    expect stages(c, heron, week: new_year) == "....I.."
  })
}
