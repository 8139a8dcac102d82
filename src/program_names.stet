// Refuses a second spelling of a program's name, which would split its totals across two rows.
import ./sheet { Refusal }

data Spelling { name: Text, line: Int }

// The first spelling of each name, by its plain form.
pub type ProgramNames { first: Map<Text, Spelling> }

pub fn ProgramNames.new() -> ProgramNames { ProgramNames { first: Map() } }

pub fn ProgramNames.add(edit self, name: Str, line: Int) {
  first = @first.get_or_insert(plain_form(name), Spelling { name, line })
  if first.name != name {
    fail Refusal {
      reason: "program: differs from the name on line {first.line} only in case, spaces or invisible characters",
    }
  }
}

// The owner chose exactly what's ignored here. Other look-alikes are separate programs.
fn plain_form(name: Str) -> Text {
  var visible = ""
  for char in name.chars {
    match Int(char) {
      0x61c | 0x200b..=0x200f | 0x202a..=0x202e | 0x2060..=0x2069 | 0xfeff => {}
      0xa0 => visible.push(' ')
      else => visible.push_char(char.lower_ascii())
    }
  }

  visible.split(' ').filter(word => not word.is_empty()).join(" ")
}
