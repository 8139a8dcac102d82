// What the project office has on file: programs, their projects and each project's work breakdown.
import time { Date }
import ./baseline { BudgetLine, Change }
import ./earning { Method, Update }
import ./money { Amount, Sar }

pub data Program { name: Text, projects: List<Project> }
pub data Project { code: Text, name: Text, elements: List<Element> }

// Only a package holds money. A summary just groups the elements below it.
pub data Element { code: Text, name: Text, content: Content }
pub type Content = package(Package) | summary(List<Element>)

pub data Package {
  method: Method,
  budget: List<BudgetLine> = [],
  changes: List<Change> = [],
  updates: List<Update> = [],
  costs: List<Cost> = [],
  statements: List<Statement> = [],
}

// A payment. A credit is negative.
pub data Cost { date: Date, amount: Sar }

// A package's totals on one day.
pub data Statement {
  date: Date,
  committed: Amount = 0,     // the full price of its signed contracts
  incurred: Amount = 0,      // the cost of all its work done, paid or not
  advance: Amount = 0,       // the part of its payments that's an advance not yet recovered
  estimate: Amount? = none,  // what the project office expects all of it to cost in the end
}

// The statement that counts is the latest by `as_of`, even if an earlier one was higher.
pub fn Package.statement_on(self, as_of: Date) -> Statement? {
  claim (result is none) == @statements.all(statement => statement.date > as_of)
  claim if result is some(found) { found.date <= as_of and @statements.has(found) }
  claim if result is some(found) {
    every statement in @statements {
      if statement.date <= as_of { statement.date <= found.date }
    }
  }

  @statements.filter(statement => statement.date <= as_of).max_by(statement => statement.date)
}

// A package with its code, as claims list them.
pub data Leaf { code: Text, package: Package }

// The packages in some elements and below them, in the order of the breakdown.
pub spec fn leaves(elements: [Element]) -> [Leaf] { elements.flat_map(element => element.leaves()) }

pub spec fn Element.leaves(self) -> [Leaf] {
  match @content {
    :package(package) => [Leaf { code: @code, package }]
    :summary(elements) => elements.flat_map(element => element.leaves())
  }
}

// One of its updates is dated on `as_of`, or at most `days` before it.
pub spec fn Package.was_updated_within(self, days: Int, as_of: Date) -> Bool {
  opaque

  any update in @updates { 0 <= as_of.day_number() - update.date.day_number() <= days }
}
