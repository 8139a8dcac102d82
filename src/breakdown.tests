const two_projects = "program,project,name\nRoads,A,Ring road\nRoads,B,Bridge\n"

fn outline(element: Element) -> Text {
  :summary(children) = element.content else return element.code
  "{element.code}({children.map(child => outline(child)).join(" ")})"
}

// Gives the outline of project A, or the mistake.
fn read_rows(rows: [Str]) -> Text {
  text = "project,code,parent,name,method,quantity\n{rows.join("\n")}"
  programs = read(two_projects, text).programs() catch e { return "{e.line}: {e.reason}" }
  programs[0].projects[0].elements.map(element => outline(element)).join(" ")
}

test "a child may come before its parent, and projects may share codes" {
  rows = ["A,1.1.1,1.1,,units,2.5", "A,1,,,,", "B,1,,,effort,", "A,1.1,1,,,", "A,2,,,0/100,"]
  expect read_rows(rows) == "1(1.1(1.1.1)) 2"
}

test "a breakdown has to be a tree" {
  expect read_rows(["A,1,,,percent,", "A,1,,,percent,"]) == "3: 1 is listed twice in A"
  expect read_rows(["A,1,9,,percent,"]) == "2: there's no parent 9"
  expect read_rows(["A,1,2,,,", "A,2,1,,,", "A,3,2,,percent,"])
    == "2: the parents of 1 go round in a circle"
  expect read_rows(["A,1,,,percent,", "A,2,1,,percent,"])
    == "3: the parent 1 has a method, so it can't have children"
  expect read_rows(["C,1,,,percent,"]) == "2: project C isn't in projects.csv"
}

test "a package needs a method that can be measured" {
  expect read_rows(["A,1,,,,"]) == "2: 1 needs a method or children"
  expect read_rows(["A,1,,,guess,"]).starts_with("2: method: must be 0/100")
  expect read_rows(["A,1,,,units,"]) == "2: the method units needs a quantity"
  expect read_rows(["A,1,,,units,0"]).starts_with("2: quantity: ")
  expect read_rows(["A,1,,,percent,5"]) == "2: only the method units takes a quantity"
  expect read_rows(["A,1,,,milestones,"]) == "2: 1 is measured by milestones, but has none"
}

test "a breakdown that's too deep for the stack is refused" {
  chain = List.filled_by(1500, level => "A,{level + 1},{level},,,").join("\n")
  expect read_rows(["A,0,,,,", chain]) == "2: 0 has too many levels below it"
}

expect read("{two_projects}Water,A,Dam\n", "") fails Mistake {
  line: 4,
  reason: "project A is listed twice",
  ..,
}
