// Lists a portfolio from the top down, with each total above its children.
import ./figures { Figures }
import ./rollup { Part, Portfolio, Standing }

pub type Level = portfolio | program | project | summary | package

// Summaries and packages have no standing.
pub data Row {
  level: Level,
  depth: Size,
  code: Text,
  name: Text = "",
  amounts: Figures,
  standing: Standing? = none,
}

pub fn rows(portfolio: Portfolio, with_parts: Bool) -> List<Row> {
  var listed: List<Row> = [total_row(:portfolio, "Portfolio", "", portfolio.standing)]
  for program in portfolio.programs {
    listed.push(total_row(:program, program.name, "", program.standing))
    for project in program.projects {
      listed.push(total_row(:project, project.code, project.name, project.standing))
      if with_parts {
        add_parts(edit listed, project.parts, Int(Level.project) + 1)
      }
    }
  }

  listed
}

fn total_row(level: Level, code: Str, name: Str, standing: Standing) -> Row {
  Row { level, depth: Int(level), code, name, amounts: standing.amounts, standing }
}

fn add_parts(edit listed: List<Row>, parts: [Part], depth: Size) {
  for part in parts {
    level: Level = if part.is_package { :package } else { :summary }
    listed.push(Row { level, depth, code: part.code, name: part.name, amounts: part.amounts })
    add_parts(edit listed, part.parts, depth + 1)
  }
}
