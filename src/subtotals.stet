// Adds lines up, by department or by category.
import json { Json }
import ./figures { Basis, Figures }

// Each amount that a report shows.
type Column =
  | original_plan
  | revisions
  | budget
  | budget_to_date
  | spent
  | gap
  | committed
  | remaining_plan
  | outlook
  | headroom

spec fn cents(shown: Figures, column: Column) -> Int {
  match column {
    :original_plan => shown.original_plan.units
    :revisions => shown.revisions.units
    :budget => shown.budget.units
    :budget_to_date => shown.budget_to_date.units
    :spent => shown.spent.units
    :gap => shown.gap.units
    :committed => shown.committed.units
    :remaining_plan => shown.remaining_plan.units
    :outlook => shown.outlook.units
    :headroom => shown.headroom.units
  }
}

// A line's figures, and the code of the department or category that they count toward.
pub data Part { code: Text, figures: Figures }

pub fn total(parts: [Part]) -> Figures {
  claim every column: Column {
    cents(result, column) == parts.sum(part => cents(part.figures, column))
  }

  // The harm: an overrun that no line beneath explains.
  claim if result.label == :overspending {
    any part in parts { part.figures.label == :overspending }
  }

  sum = Figures(Basis {
    original_plan: parts.sum(part => part.figures.original_plan),
    revisions: parts.sum(part => part.figures.revisions),
    budget_to_date: parts.sum(part => part.figures.budget_to_date),
    spent: parts.sum(part => part.figures.spent),
    committed: parts.sum(part => part.figures.committed),
    remaining_plan: parts.sum(part => part.figures.remaining_plan),
  })

  prove cents(sum, :headroom) == parts.sum(part => cents(part.figures, :headroom))
  sum
}

// A subtotal is labeled by its own figures, in which one line's savings can cover another's
// overrun. So it also counts the lines that are overspending.
pub data Subtotal is Json { code: Text, total: Figures, overspending_lines: Int }

// Returns a subtotal for each code, in the order of the codes.
pub fn by_code(parts: [Part]) -> List<Subtotal> {
  // Each is the sum of the lines that have its code.
  claim every column: Column {
    every subtotal in result {
      cents(subtotal.total, column)
        == parts.filter(part => part.code == subtotal.code).sum(part => cents(part.figures, column))
    }
  }

  // Between them, they count each line once.
  claim every column: Column {
    result.sum(subtotal => cents(subtotal.total, column))
      == parts.sum(part => cents(part.figures, column))
  }

  groups = parts.group_by(part => part.code)
  subtotals = groups.entry_list().map(group => Subtotal {
    code: group.key,
    total: total(group.value),
    overspending_lines: group.value.count(part => part.figures.label == :overspending),
  })

  prove every column: Column {
    subtotals.sum(subtotal => cents(subtotal.total, column))
      == parts.sum(part => cents(part.figures, column))
  } by {
    sum_by_groups(parts, part => part.code, groups, part => cents(part.figures, column))
  }

  subtotals.sorted_by(subtotal => subtotal.code[..])
}

pub data FiledLine { department: Text, category: Text, figures: Figures }

pub data Breakdown is Json {
  total: Figures,
  departments: List<Subtotal>,
  categories: List<Subtotal>,
}

pub fn break_down(lines: [FiledLine]) -> Breakdown {
  claim every column: Column {
    cents(result.total, column) == lines.sum(line => cents(line.figures, column))
  }

  claim every column: Column {
    cents(result.total, column) == result.departments.sum(each => cents(each.total, column))
  }

  claim every column: Column {
    cents(result.total, column) == result.categories.sum(each => cents(each.total, column))
  }

  by_department = lines.map(line => Part { code: line.department, figures: line.figures })
  by_category = lines.map(line => Part { code: line.category, figures: line.figures })
  Breakdown {
    total: total(by_department),
    departments: by_code(by_department),
    categories: by_code(by_category),
  }
}
