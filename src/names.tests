// Names of mines and companies that look the same.
import calls { Edit }
import server/scenarios
import ./account { signed_in }
import ./companies
import ./main { play }
import ./mines { mine_of }

with scenarios

test "a name that looks like one in the register is refused" {
  play(() => {
    admin = signed_in("admin")
    ore = admin.send(Server.companies.add("Ore", :operator))
    _ = admin.send(Server.companies.add("Haul Co", :contractor))
    _ = admin.send(Server.mines.add(mine_of(ore, "Red Hill")))
    kestrel = admin.send(Server.mines.add(mine_of(ore, "Kestrel")))

    taken = "Red Hill is already in the register."
    for name in [
      "Red  Hill",
      "Red\u{a0}Hill",
      "Red\tHill",
      "Red\nHill",
      "Red Hi\u{200b}ll",
      "Red Hi\u{ad}ll",
    ] {
      expect admin.send(Server.mines.add(mine_of(ore, name))) fails e and e.message == taken
      renaming = Edit.of(mine_of(ore, "Kestrel"), mine_of(ore, name))
      expect admin.send(Server.mines.update(kestrel, renaming)) fails e and e.message == taken
    }

    expect admin.send(Server.companies.add("haul  co", :contractor)) fails e
      and e.message == "Haul Co is already in the register."
    expect admin.send(Server.companies.rename(ore, Edit.of("Ore", "haul  co"))) fails e
      and e.message == "Haul Co is already in the register."
    for name in ["Redhill", "Red Hill 2"] { _ = admin.send(Server.mines.add(mine_of(ore, name))) }
  })
}
