// Adds lines up, by department or by category.
import json { Json }
import ./figures { Basis, Figures }

// Each amount that a report shows.
type Column =
  | original_plan
  | revisions
  | budget
  | budget_to_date
  | spent
  | gap
  | committed
  | remaining_plan
  | outlook
  | headroom
  | remaining_forecast
  | forecast
  | forecast_headroom

spec fn cents(shown: Figures, column: Column) -> Int {
  match column {
    :original_plan => shown.original_plan.units
    :revisions => shown.revisions.units
    :budget => shown.budget.units
    :budget_to_date => shown.budget_to_date.units
    :spent => shown.spent.units
    :gap => shown.gap.units
    :committed => shown.committed.units
    :remaining_plan => shown.remaining_plan.units
    :outlook => shown.outlook.units
    :headroom => shown.headroom.units
    :remaining_forecast => shown.remaining_forecast.units
    :forecast => shown.forecast.units
    :forecast_headroom => shown.forecast_headroom.units
  }
}

pub data FiledLine { department: Text, category: Text, figures: Figures }

type Grouping = department | category

fn FiledLine.code(self, grouping: Grouping) -> Text {
  match grouping {
    :department => @department
    :category => @category
  }
}

spec fn sum_of(lines: [FiledLine], column: Column) -> Int {
  lines.sum(line => cents(line.figures, column))
}

spec fn overruns(lines: [FiledLine]) -> Int {
  lines.count(line => line.figures.label == :overspending)
}

spec fn risks(lines: [FiledLine]) -> Int { lines.count(line => line.figures.label == :at_risk) }

fn total(lines: [FiledLine]) -> Figures {
  claim every column: Column { cents(result, column) == sum_of(lines, column) }

  // The harm: an overrun that no line beneath explains.
  claim if result.label == :overspending {
    any line in lines { line.figures.label == :overspending }
  }

  sum = Figures(Basis {
    original_plan: lines.sum(line => line.figures.original_plan),
    revisions: lines.sum(line => line.figures.revisions),
    budget_to_date: lines.sum(line => line.figures.budget_to_date),
    spent: lines.sum(line => line.figures.spent),
    committed: lines.sum(line => line.figures.committed),
    remaining_plan: lines.sum(line => line.figures.remaining_plan),
    remaining_forecast: lines.sum(line => line.figures.remaining_forecast),
  })

  prove cents(sum, :headroom) == lines.sum(line => cents(line.figures, :headroom))
  sum
}

// A subtotal is labeled by its own figures, in which one line's savings can cover another's
// overrun. So it also counts the lines that are overspending, and those that are at risk.
pub data Subtotal is Json {
  code: Text,
  total: Figures,
  overspending_lines: Int,
  at_risk_lines: Int,
}

// Returns a subtotal for each code, in the order of the codes.
fn by_code(lines: [FiledLine], grouping: Grouping) -> List<Subtotal> {
  // Each is the sum of the lines that have its code.
  claim every column: Column {
    every subtotal in result {
      cents(subtotal.total, column)
        == sum_of(lines.filter(line => line.code(grouping) == subtotal.code), column)
    }
  }

  // Between them, they count each line once.
  claim every column: Column {
    result.sum(subtotal => cents(subtotal.total, column)) == sum_of(lines, column)
  }

  claim every subtotal in result {
    subtotal.overspending_lines
      == overruns(lines.filter(line => line.code(grouping) == subtotal.code))
  }

  claim every subtotal in result {
    subtotal.at_risk_lines == risks(lines.filter(line => line.code(grouping) == subtotal.code))
  }

  claim every line in lines {
    any subtotal in result { subtotal.code == line.code(grouping) }
  }

  groups = lines.group_by(line => line.code(grouping))
  subtotals = groups.entry_list().map(group => Subtotal {
    code: group.key,
    total: total(group.value),
    overspending_lines: group.value.count(line => line.figures.label == :overspending),
    at_risk_lines: group.value.count(line => line.figures.label == :at_risk),
  })

  prove every subtotal in subtotals {
    groups.get(subtotal.code) is some(group)
      and subtotal.overspending_lines == overruns(group)
      and subtotal.at_risk_lines == risks(group)
  }

  prove every column: Column {
    subtotals.sum(subtotal => cents(subtotal.total, column)) == sum_of(lines, column)
  } by {
    sum_by_groups(lines, line => line.code(grouping), groups, line => cents(line.figures, column))
  }

  subtotals.sorted_by(subtotal => subtotal.code[..])
}

pub data Breakdown is Json {
  total: Figures,
  departments: List<Subtotal>,
  categories: List<Subtotal>,
}

pub fn break_down(lines: [FiledLine]) -> Breakdown {
  claim every column: Column {
    cents(result.total, column) == sum_of(lines, column)
      and cents(result.total, column) == result.departments.sum(each => cents(each.total, column))
      and cents(result.total, column) == result.categories.sum(each => cents(each.total, column))
  }

  claim every column: Column {
    every each in result.departments {
      cents(each.total, column)
        == sum_of(lines.filter(line => line.department == each.code), column)
    }
  }

  claim every column: Column {
    every each in result.categories {
      cents(each.total, column) == sum_of(lines.filter(line => line.category == each.code), column)
    }
  }

  claim every each in result.departments {
    each.overspending_lines == overruns(lines.filter(line => line.department == each.code))
  }

  claim every each in result.categories {
    each.overspending_lines == overruns(lines.filter(line => line.category == each.code))
  }

  claim every each in result.departments {
    each.at_risk_lines == risks(lines.filter(line => line.department == each.code))
  }

  claim every each in result.categories {
    each.at_risk_lines == risks(lines.filter(line => line.category == each.code))
  }

  // The harm: other lines' savings hide an overrun, so that nothing in the report points to it.
  claim every line in lines {
    if line.figures.label == :overspending {
      result.departments.any(each => each.code == line.department and each.overspending_lines > 0)
        and result.categories.any(
          each => each.code == line.category and each.overspending_lines > 0
        )
    }
  }

  // The same for a line that's at risk.
  claim every line in lines {
    if line.figures.label == :at_risk {
      result.departments.any(each => each.code == line.department and each.at_risk_lines > 0)
        and result.categories.any(each => each.code == line.category and each.at_risk_lines > 0)
    }
  }

  Breakdown {
    total: total(lines),
    departments: by_code(lines, :department),
    categories: by_code(lines, :category),
  }
}
