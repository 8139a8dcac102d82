// The ways to write a program's name or a heading that README.md says make no difference.

const invisible_ranges = [
  (0x61c, 0x61c),
  (0x200b, 0x200f),
  (0x202a, 0x202e),
  (0x2060, 0x2069),
  (0xfeff, 0xfeff),
]

pub fn is_invisible(code: Int) -> Bool {
  invisible_ranges.any(((first, last)) => first <= code <= last)
}

pub type Disguise =
  | capitals
  | no_break_spaces
  | wide_gaps
  | space_before
  | space_after
  | mark(at: u8)

pub fn disguised(name: Str, disguises: [Disguise]) -> Text {
  var text = Text(name)
  for disguise in disguises {
    text = match disguise {
      :capitals => text.upper_ascii()
      :no_break_spaces => text.replace(" ", "\u{a0}")
      :wide_gaps => text.replace(" ", " \u{a0}")
      :space_before => "\u{a0} {text}"
      :space_after => "{text} \u{feff}"
      :mark(at) => {
        before = text.first_bytes(at % (text.size + 1))
        "{before}\u{200f}{text[before.size..]}"
      }
    }
  }

  text
}
