// The reports: the year to date, open commitments and the year-end outlook.
import format { Flat }
import json { Json }
import time { Year, YearMonth }
import server/db { Tx }
import server/http
import server/verbs { Verbs }
import ./access { Bearer, Viewer }
import ./books { Books }
import ./names { Code, Day }
import ./subtotals { Breakdown, FiledLine }

pub fn add_routes(edit router: http.Router<Bearer>) {
  router.with(limits(), group => {
    group.query("GET /reports/:year", report_year)
    group.query("GET /reports/:year/:department", report_department)
  })
}

// A report adds up a whole year's orders. This leaves room for 700,000 with the longest codes.
pub fn limits() -> http.Options { http.Options { cpu: 5s, memory: 384 << 20 } }

pub data When is http.Query { as_of: Day? }

data Report is Json {
  year: Year,
  as_of: Day,
  closed_through: YearMonth?,
  breakdown: Flat<Breakdown>,
}

// Covers all the departments that the caller may see.
fn report_year(viewer: Viewer, edit tx: Tx, year: Year, when: When) -> Report {
  shown = Books.open(edit tx, viewer, year, when.as_of)
  report(edit tx, shown)
}

fn report_department(
  viewer: Viewer,
  edit tx: Tx,
  year: Year,
  department: Code,
  when: When,
) -> Report {
  shown = Books.open(edit tx, viewer.only(department), year, when.as_of)
  report(edit tx, shown)
}

fn report(edit tx: Tx, shown: Books) -> Report {
  closed_through = shown.closed_through(edit tx)
  progress = shown.progress(closed_through)
  lines = shown.lines(edit tx).map((key, line) => {
    FiledLine {
      department: key.department,
      category: key.category,
      figures: line.figures(progress),
    }
  })

  Report {
    year: shown.year,
    as_of: shown.as_of,
    closed_through,
    breakdown: Flat(subtotals.break_down(lines)),
  }
}
