// Compares the names of mines and companies by how they look.
import calls
import unicode
import ./state { State }

// Two names have the same look if they differ only in invisible characters, in their runs of spaces
// or line breaks, or in what `unicode.name_key` ignores, such as capitals.
pub fn look_of(name: Str) -> Text {
  var visible = ""
  for c in name.chars {
    if c.is_space() or c == blank_braille {
      visible.push(' ')
    } else if not unicode.is_default_ignorable(c) and unicode.category(c) is not :control {
      visible.push_char(c)
    }
  }

  unicode.name_key(unicode.words(visible).join(" "))
}

// Unicode counts this as a symbol, but it's drawn as a space.
const blank_braille: Char = '\u{2800}'

// A mine's name may look like a company's, so each register is searched by itself.
pub type Register = companies | mines

// An entry may keep the name that it has, even if that looks like another.
pub fn check_name_is_free(db: State, register: Register, name: Str, own_id: Str) {
  if name_in(db, register, own_id) == name { return }
  alike = match register {
    :companies => db.companies.all_with_key(it => it.look, look_of(name)).keys()
    :mines => db.mines.all_with_key(it => it.look, look_of(name)).keys()
  }

  other_id = alike.first_where(id => id != own_id) else return
  taken = name_in(db, register, other_id) else panic("its index has just found it")
  fail calls.invalid("{taken} is already in the register.", field: "name")
}

fn name_in(db: State, register: Register, id: Str) -> Text? {
  match register {
    :companies => db.companies.get(id)?.name
    :mines => db.mines.get(id)?.name
  }
}
