// Lists a portfolio from the top down, with each total above its children.
import ./figures { Figures }
import ./rollup { Part, Portfolio, Standing }

pub type Level = portfolio | program | project | summary | package

// Summaries and packages have no standing.
pub data Row {
  level: Level,
  depth: Size,
  code: Text,
  name: Text = "",
  amounts: Figures,
  standing: Standing? = none,
}

// What a row says, apart from its place in the layout.
spec data Entry { code: Text, amounts: Figures, standing: Standing? }

spec fn entries_in(listed: [Row]) -> [Entry] {
  listed.map(row => Entry { code: row.code, amounts: row.amounts, standing: row.standing })
}

spec fn total_entry(code: Str, standing: Standing) -> Entry {
  Entry { code, amounts: standing.amounts, standing }
}

spec fn program_entries(program: rollup.Program, with_parts: Bool) -> [Entry] {
  [total_entry(program.name, program.standing)]
    + program.projects.flat_map(project => project_entries(project, with_parts))
}

spec fn project_entries(project: rollup.Project, with_parts: Bool) -> [Entry] {
  own = total_entry(project.code, project.standing)
  if with_parts { [own] + project.parts.flat_map(part => part_entries(part)) } else { [own] }
}

spec fn part_entries(part: Part) -> [Entry] {
  [Entry { code: part.code, amounts: part.amounts, standing: none }]
    + part.parts.flat_map(child => part_entries(child))
}

pub fn rows(portfolio: Portfolio, with_parts: Bool) -> List<Row> {
  // Everything is listed once, with its own amounts and standing.
  claim entries_in(result)
    == [total_entry("Portfolio", portfolio.standing)]
      + portfolio.programs.flat_map(program => program_entries(program, with_parts))

  var listed: List<Row> = [total_row(:portfolio, "Portfolio", "", portfolio.standing)]
  for program_at, program in portfolio.programs {
    invariant entries_in(listed)
      == [total_entry("Portfolio", portfolio.standing)]
        + portfolio.programs[..program_at].flat_map(done => program_entries(done, with_parts))

    listed.push(total_row(:program, program.name, "", program.standing))
    spec earlier = entries_in(listed)
    for at, project in program.projects {
      invariant entries_in(listed)
        == earlier + program.projects[..at].flat_map(done => project_entries(done, with_parts))

      listed.push(total_row(:project, project.code, project.name, project.standing))
      if with_parts {
        add_parts(edit listed, project.parts, Int(Level.project) + 1)
      }
    }
  }

  listed
}

fn total_row(level: Level, code: Str, name: Str, standing: Standing) -> Row {
  Row { level, depth: Int(level), code, name, amounts: standing.amounts, standing }
}

fn add_parts(edit listed: List<Row>, parts: [Part], depth: Size) {
  claim entries_in(listed) == entries_in(old listed) + parts.flat_map(part => part_entries(part))

  for part in parts {
    level: Level = if part.is_package { :package } else { :summary }
    listed.push(Row { level, depth, code: part.code, name: part.name, amounts: part.amounts })
    add_parts(edit listed, part.parts, depth + 1)
  }
}
