// Names of mines and companies that look the same.
import calls { Edit }
import server/scenarios
import ./companies
import ./main { play }
import ./mines
import ./scenes/accounts { signed_in }
import ./scenes/cast { mine_of }
import ./scenes/steps { add_mine }

with scenarios

test "a name that looks like one in the register is refused" {
  play(() => {
    admin = signed_in("admin")
    ore = admin.send(Server.companies.add("Ore", :operator))
    _ = admin.send(Server.companies.add("Haul Co", :contractor))
    _ = admin.send(Server.mines.add(mine_of(ore, "Red Hill")))
    kestrel = admin.send(Server.mines.add(mine_of(ore, "Kestrel")))

    taken = "Red Hill is already in the register."
    for name in [
      "Red  Hill",
      "Red\u{a0}Hill",
      "Red\tHill",
      "Red\nHill",
      "Red Hi\u{200b}ll",
      "Red Hi\u{ad}ll",
    ] {
      expect admin.send(Server.mines.add(mine_of(ore, name))) fails e and e.message == taken
      renaming = Edit.of(mine_of(ore, "Kestrel"), mine_of(ore, name))
      expect admin.send(Server.mines.update(kestrel, renaming)) fails e and e.message == taken
    }

    expect admin.send(Server.companies.add("haul  co", :contractor)) fails e
      and e.message == "Haul Co is already in the register."
    expect admin.send(Server.companies.rename(ore, Edit.of("Ore", "haul  co"))) fails e
      and e.message == "Haul Co is already in the register."
    for name in ["Redhill", "Red Hill 2"] { _ = admin.send(Server.mines.add(mine_of(ore, name))) }
  })
}

test "a name only clashes with another entry of its own register, and is saved as it was typed" {
  play(() => {
    c = cast.set_up()
    _ = (
      c.ines.send(Server.companies.add("Kestrel", :contractor)),
      add_mine(c, c.orecorp, "Haulco"),
    )
    expect c.ines.send(Server.companies.add("orecorp", :contractor)) fails e
      and e.message == "Orecorp is already in the register."

    _ = add_mine(c, c.orecorp, "Caf\u{e9}")
    expect add_mine(c, c.orecorp, "Cafe\u{301}") fails e
      and e.message == "Caf\u{e9} is already in the register."

    (was, now) = (mine_of(c.orecorp, "Red Hill East"), mine_of(c.orecorp, "RED  HILL EAST"))
    id = c.ines.send(Server.mines.add(was))
    _ = c.ines.send(Server.mines.update(id, Edit.of(was, now)))
    expect c.ines.send(Server.mines.list()).first_where(it => it.id == id)?.details == now
  })
}

table Gap    | text: Str {
  space      | " "
  tab        | "\t"
  line_break | "\r\n"
  no_break   | "\u{a0}"
  thin       | "\u{2009}"
  wide       | "\u{3000}"
  paragraph  | "\u{2029}"
  braille    | "\u{2800}"
}

table Unseen  | text: Str {
  zero_width  | "\u{200b}"
  joiner      | "\u{200d}"
  soft_hyphen | "\u{ad}"
  order_mark  | "\u{feff}"
  direction   | "\u{200e}"
  selector    | "\u{fe0f}"
  filler      | "\u{3164}"
  tag         | "\u{e0041}"
  control     | "\u{1}"
  delete      | "\u{7f}"
}

table Letter | small: Str | capital: Str {
  r          | "r"        | "R"
  e          | "e"        | "E"
  accented   | "\u{e9}"   | "E\u{200b}\u{301}"
  hyphen     | "-"        | "-"
}

type Piece = letter(Letter, Bool) | gap(Gap) | unseen(Unseen)

// Returns what's typed, and the words that a reader would see in it.
fn written(pieces: [Piece]) -> (Text, List<Text>) {
  var typed = "", words: List<Text> = [""]
  for piece in pieces {
    match piece {
      :letter(letter, is_capital) => {
        typed.add(if is_capital { letter.capital } else { letter.small })
        words[words.size - 1].add(letter.small)
      }
      :gap(gap) => {
        typed.add(gap.text)
        words.push("")
      }
      :unseen(unseen) => typed.add(unseen.text)
    }
  }

  (typed, words.filter(word => not word.is_empty()))
}

test "two names have the same look just when a reader sees the same words" (
  a: List<Piece>,
  b: List<Piece>,
) {
  ((first, first_words), (second, second_words)) = (written(a), written(b))
  expect look_of(first) == look_of(first_words.join(" "))
  expect (look_of(first) == look_of(second)) == (first_words == second_words)
}
