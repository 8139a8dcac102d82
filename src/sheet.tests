import ./disguises

data Item { name: Text, count: Int }
Item is Csv

fn items(text: Str) -> List<Text> {
  var seen = List<Text>()
  each_row<Item>("a.csv", text, (item, line) => {
    if item.count == 0 { fail Refusal { reason: "none left" } }
    seen.push("{line} {item.name} {item.count}")
  }) catch mistake {
    return ["{mistake.file}:{mistake.line}: {mistake.reason}"]
  }

  seen
}

test "a spreadsheet's habits are accepted" {
  expect items("\u{feff}Count, Name ,notes\r\n,,\r\n 3 ,جسر,x\r\n") == ["3 جسر 3"]
  expect items("name;count\nbolts, large;3\n") == ["2 bolts, large 3"]
}

test "a mistake says where it is" {
  expect items("") == ["a.csv:1: there's no column named name"]
  expect items("name\n") == ["a.csv:1: there's no column named count"]
  expect items("name;total\n") == ["a.csv:1: there's no column named count"]
  expect items("name,count,Count\n") == ["a.csv:1: two columns are named count"]
  expect items("name,\"count\n") == ["a.csv:1: a quote isn't closed"]
  expect items("name,count\na,1\nb,0\n") == ["a.csv:3: none left"]
  expect items("name,count\na,x\n") == ["a.csv:2: count: must be a whole number"]
  expect items("name,count\n\"a,1\n") == ["a.csv:2: a quote isn't closed"]
}

test "a heading may hold the listed invisible characters, and no others" {
  for code in 0x7f..=0xffff {
    char = Char.of(u32(code)) else continue
    expected = if disguises.is_invisible(code) {
      "2 bolts 3"
    } else {
      "a.csv:1: there's no column named count"
    }

    expect items("name,co{char}unt\nbolts,3\n") == [expected]
  }
}

type Number = Decimal(3)
data Measurement { code: Text, number: Number }
Measurement is Csv

// The one row of a file that's separated by semicolons, or none if it's refused.
fn measurement(code: Str, number: Str) -> Measurement? {
  var found: Measurement? = none
  each_row<Measurement>("a.csv", "code;number\n{code};{number}\n", (row, _) => {
    found = row
  }) catch _ {
    return none
  }

  found
}

test "however its thousands are grouped, a number is read exactly or refused" (whole: i32) {
  number = Int(whole) * each(1, 1000)
  written = number.with_commas().replace(",", each(".", ",", " ", "'", "\u{a0}", "٬"))
  if measurement("A", written) is some(row) { expect row.number.units == number * 1000 }
}

test "any number can be written between semicolons, beside a code that looks grouped" (
  number: Number,
) {
  expect measurement("1.100", "{number}0") == Measurement { code: "1.100", number }
}

table Separator | byte: csv.Separator {
  comma         | ','
  semicolon     | ';'
  tab           | '\t'
  bar           | '|'
}

const scraps: List<Text> = [
  "note", "Note", " ", "\"", "a,b\n", "a;b\n", "a|b\n", "a\tb\n", "ملاحظة",
]

type Scrap = Int where 0 <= it < scraps.size
data OtherColumn { at: u8, heading: List<Scrap>, cell: List<Scrap> }

test "whatever other columns hold, rows are read as they are without them" (
  separator: Separator,
  others: List<OtherColumn>,
) {
  var header: List<Text> = ["name", "count"], row: List<Text> = ["bolts", "3"]
  for other in others {
    at = Int(other.at) % (header.size + 1)
    header.insert(at, other.heading.map(scrap => scraps[scrap]).join(""))
    row.insert(at, other.cell.map(scrap => scraps[scrap]).join(""))
  }

  var text: Text = each("", "\u{feff}"), expected = List<Text>()
  csv.add_exact_row(edit text, header, separator.byte)
  for _ in 0..each(0..3) {
    expected.push("{text.count("\n") + 1} bolts 3")
    csv.add_exact_row(edit text, row, separator.byte)
  }

  expect items(text) == expected
}
