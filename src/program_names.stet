// Refuses a second spelling of a program's name, which would split its totals across two rows.
import ./sheet { Refusal }
import ./spelling { plain_form }

data Spelling { name: Text, line: Int }

// The first spelling of each name, by its plain form.
pub type ProgramNames { first: Map<Text, Spelling> }

pub fn ProgramNames.new() -> ProgramNames { ProgramNames { first: Map() } }

pub fn ProgramNames.add(edit self, name: Str, line: Int) {
  first = @first.get_or_insert(plain_form(name), Spelling { name, line })
  if first.name != name {
    fail Refusal {
      reason: "program: differs from the name on line {first.line} only in case, spaces or invisible characters",
    }
  }
}
