// Compares the names of mines and companies by how they look.
import unicode

// Two names have the same look if they differ only in invisible characters, in their runs of spaces
// or line breaks, or in what `unicode.name_key` ignores, such as capitals.
pub fn look_of(name: Str) -> Text {
  var visible = ""
  for c in name.chars {
    if c.is_space() or c == blank_braille {
      visible.push(' ')
    } else if not unicode.is_default_ignorable(c) and unicode.category(c) is not :control {
      visible.push_char(c)
    }
  }

  unicode.name_key(unicode.words(visible).join(" "))
}

// Unicode counts this as a symbol, but it's drawn as a space.
const blank_braille: Char = '\u{2800}'
