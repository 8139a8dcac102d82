// What the project office has on file: programs, their projects and each project's work breakdown.
import time { Date }
import ./baseline { BudgetLine, Change }
import ./earning { Method, Update }
import ./money { Sar }

pub data Program { name: Text, projects: List<Project> }
pub data Project { code: Text, name: Text, elements: List<Element> }

// Only a package holds money. A summary just groups the elements below it.
pub data Element { code: Text, name: Text, content: Content }
pub type Content = package(Package) | summary(List<Element>)

pub data Package {
  method: Method,
  budget: List<BudgetLine> = [],
  changes: List<Change> = [],
  updates: List<Update> = [],
  costs: List<Cost> = [],
}

// A credit is negative.
pub data Cost { date: Date, amount: Sar }
