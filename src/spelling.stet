// Says which ways of writing a program's name or a heading are the same.

// The owner chose exactly what's ignored here. Other look-alikes stay different.
pub fn plain_form(name: Str) -> Text {
  var visible = ""
  for char in name.chars {
    match Int(char) {
      0x61c | 0x200b..=0x200f | 0x202a..=0x202e | 0x2060..=0x2069 | 0xfeff => {}
      0xa0 => visible.push(' ')
      else => visible.push_char(char.lower_ascii())
    }
  }

  visible.split(' ').filter(word => not word.is_empty()).join(" ")
}
