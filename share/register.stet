// What the inspectorate's register says about companies.

// A form shows the message that follows each `where`.
pub type Name = Text
  where not it.is_blank() and it.char_count() <= 100, "Enter a name of up to 100 characters."

pub table CompanyKind | label: Str {
  operator            | "Mine operator"
  contractor          | "Contractor"
}
