import ./disguises { Disguise, disguised }

const two_projects = "program,project,name\nRoads,A,Ring road\nRoads,B,Bridge\n"

fn outline(element: Element) -> Text {
  :summary(children) = element.content else return element.code
  "{element.code}({children.map(child => outline(child)).join(" ")})"
}

// Gives the outline of project A, or the mistake.
fn read_rows(rows: [Str]) -> Text {
  text = "project,code,parent,name,method,quantity\n{rows.join("\n")}"
  programs = read(two_projects, text).programs() catch e { return "{e.line}: {e.reason}" }
  programs[0].projects[0].elements.map(element => outline(element)).join(" ")
}

test "a child may come before its parent, and projects may share codes" {
  rows = ["A,1.1.1,1.1,,units,2.5", "A,1,,,,", "B,1,,,effort,", "A,1.1,1,,,", "A,2,,,0/100,"]
  expect read_rows(rows) == "1(1.1(1.1.1)) 2"
}

test "a breakdown has to be a tree" {
  expect read_rows(["A,1,,,percent,", "A,1,,,percent,"]) == "3: 1 is listed twice in A"
  expect read_rows(["A,1,9,,percent,"]) == "2: there's no parent 9"
  expect read_rows(["A,1,2,,,", "A,2,1,,,", "A,3,2,,percent,"])
    == "2: the parents of 1 go round in a circle"
  expect read_rows(["A,1,,,percent,", "A,2,1,,percent,"])
    == "3: the parent 1 has a method, so it can't have children"
  expect read_rows(["C,1,,,percent,"]) == "2: project C isn't in projects.csv"
}

test "a package needs a method that can be measured" {
  expect read_rows(["A,1,,,,"]) == "2: 1 needs a method or children"
  expect read_rows(["A,1,,,guess,"]).starts_with("2: method: must be 0/100")
  expect read_rows(["A,1,,,units,"]) == "2: the method units needs a quantity"
  expect read_rows(["A,1,,,units,0"]).starts_with("2: quantity: ")
  expect read_rows(["A,1,,,percent,5"]) == "2: only the method units takes a quantity"
  expect read_rows(["A,1,,,milestones,"]) == "2: 1 is measured by milestones, but has none"
}

test "a breakdown that's too deep for the stack is refused" {
  chain = List.filled_by(1500, level => "A,{level + 1},{level},,,").join("\n")
  expect read_rows(["A,0,,,,", chain]) == "2: 0 has too many levels below it"
}

expect read("{two_projects}Water,A,Dam\n", "") fails Mistake {
  line: 4,
  reason: "project A is listed twice",
  ..,
}

// Gives the programs that result from one project for each of these names, or the mistake.
fn read_programs(names: [Text]) -> List<Text> {
  rows = List.filled_by(names.size, at => "{names[at]},P{at},\n")
  programs = read(
    "program,project,name\n{rows.join("")}",
    "project,code,parent,name,method,quantity",
  ).programs() catch e {
    return ["{e.line}: {e.reason}"]
  }

  programs.map(program => program.name)
}

fn clash(line: Int, earlier: Int) -> List<Text> {
  [
    "{line}: program: differs from the name on line {earlier} only in case, spaces or invisible characters",
  ]
}

test "only the listed characters count as invisible, or as a space" {
  for code in 0x7f..=0xffff {
    char = Char.of(u32(code)) else continue
    names: List<Text> = ["ab", "a b", "a{char}b"]
    is_listed = disguises.is_invisible(code)
    expected = if is_listed { clash(4, 2) } else if code == 0xa0 { clash(4, 3) } else { names }
    expect read_programs(names) == expected
  }
}

// These are all separate programs, however alike some of them look.
const separate_names: List<Text> = [
  "ring roads", "ringroads", "ring\troads", "é", "É", "الطرق", "الطـرق",
]

type NameChoice = Int where 0 <= it < separate_names.size

test "a program is never split by how its name is written, or merged with another" (
  rows: List<(NameChoice, List<Disguise>)>,
) {
  names = rows.map(((choice, ways)) => disguised(separate_names[choice], ways))
  for at, (choice, _) in rows {
    first = rows.find_where(row => row.0 == choice) else panic("this row has it")
    if names[at] != names[first] {
      expect read_programs(names) == clash(at + 2, first + 2)
      return
    }

    expect read_programs(names[..=at]) == Set.of(names[..=at]).keys()
  }
}

expect read_programs(["Roads", " Roads "]) == ["Roads"]  // Every cell is trimmed as it's read.
expect read_programs(["\u{200e}", "\u{a0}"]) == clash(3, 2)
