// Prints a program beside its two runs. The runs are in comments, so a listing is itself a program.
import unicode
import ./monitor { Route }
import ./processor { Processor }
import ./program { Program }
import ./trial { Row, Seen }

pub fn side_by_side(processor: Processor, program: Program, rows: [Row]) -> Text {
  var cells: List<List<Text>> = [["", "#", "native", "guest"]]
  if program.heading(processor) is some(heading) { cells.push([heading, "#"]) }

  parting = rows.find_where(row => row.differs())
  for position, row in rows {
    var remarks = List<Text>()
    if row.route is some(route) { remarks.push(describe_route(route)) }
    if row.differs() {
      remarks.push(if position == parting { "<-- the runs part ways" } else { "<--" })
    }

    source = program.steps[position].source(processor)
    cells.push([source, "#", describe(row.native), describe(row.guest), remarks.join(" ")])
  }

  columns(cells)
}

// Says how many of a program's instructions the monitor had to carry out.
pub fn cost(rows: [Row]) -> Text {
  routes = rows.filter_map(row => row.route)
  count = routes.count(route => route.is_by_monitor)
  "Instructions carried out by the monitor: {count} of {routes.size}."
}

// Lines up rows of cells, and indents them.
pub fn columns(cells: [List<Text>]) -> Text {
  unicode.format_table(cells, []).lines().map(line => "  {line.trim_end()}\n").join("")
}

pub fn describe(seen: Seen) -> Text {
  match seen {
    :nothing => ""
    :value(value) => "{value}"
    :trap => "trap"
  }
}

table describe_route(route: Route) -> Str {
  :interpreted => "interpreted by the monitor"
  :patched     => "patched, so the monitor imitated it"
  :imitated    => "trapped to the monitor, which imitated it"
  :direct      => "ran without the monitor"
  :escaped     => "ran without the monitor, and reached the host's own state"
}
