// Small pieces of a portfolio, for tests that report at the end of April 2026.
import time { Date }
import ./baseline { BudgetLine }
import ./calendar { day }
import ./earning { Percent, Update }
import ./money { Sar }
import ./work { Cost, Element, Package, Project }

pub fn report_date() -> Date { day("2026-04-30") }

// A package that was all planned for April, with a fresh update.
pub fn sample_package(budget: Sar, percent: Percent, spent: Sar) -> Package {
  Package {
    method: :reported(:percent),
    budget: [BudgetLine { month: report_date().year_month(), amount: budget }],
    updates: [Update { date: report_date(), percent }],
    costs: [Cost { date: report_date(), amount: spent }],
  }
}

pub fn leaf(code: Str, take package: Package) -> Element {
  Element { code, name: code, content: :package(package) }
}

pub fn branch(code: Str, take elements: List<Element>) -> Element {
  Element { code, name: code, content: :summary(elements) }
}

pub fn sample_project(code: Str, take elements: List<Element>) -> Project {
  Project { code, name: code, elements }
}
