import ./money { Money }

fn line(code: Str, budget: Money, spent: Money) -> FiledLine {
  FiledLine {
    department: code,
    category: "software",
    figures: Figures(Basis { original_plan: budget, budget_to_date: budget, spent }),
  }
}

test "one line's savings cover another's overrun, which is still counted" {
  both = by_code([line("it", 100, 130), line("it", 100, 50)], :department)[0]
  expect (both.total.spent, both.total.headroom, both.total.label) == (180, 20, :on_track)
  expect both.overspending_lines == 1
}

test "lines are grouped by their code, wherever they are in the list" {
  groups = by_code([line("sales", 10, 1), line("it", 20, 2), line("sales", 30, 4)], :department)
  expect groups.map(group => "{group.code} {group.total.spent}") == ["it 2.00", "sales 5.00"]
}

expect total([]) == Figures(Basis {})
expect by_code([], :category).is_empty()
