data Item { name: Text, count: Int }
Item is Csv

fn items(text: Str) -> List<Text> {
  var seen = List<Text>()
  each_row<Item>("a.csv", text, (item, line) => {
    if item.count == 0 { fail Refusal { reason: "none left" } }
    seen.push("{line} {item.name} {item.count}")
  }) catch mistake {
    return ["{mistake.file}:{mistake.line}: {mistake.reason}"]
  }

  seen
}

test "a spreadsheet's habits are accepted" {
  expect items("\u{feff}Count, Name ,notes\r\n,,\r\n 3 ,جسر,x\r\n") == ["3 جسر 3"]
  expect items("name;count\nbolts, large;3\n") == ["2 bolts, large 3"]
}

test "a mistake says where it is" {
  expect items("") == ["a.csv:1: there's no column named name"]
  expect items("name\n") == ["a.csv:1: there's no column named count"]
  expect items("name,count\na,1\nb,0\n") == ["a.csv:3: none left"]
  expect items("name,count\na,x\n") == ["a.csv:2: count: must be a whole number"]
  expect items("name,count\n\"a,1\n") == ["a.csv:2: a quote isn't closed"]
}
