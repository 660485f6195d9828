// Prints a program beside its two runs. The runs are in comments, so a listing is itself a program.
import unicode
import ./monitor { Route }
import ./processor { Processor }
import ./program { Program }
import ./trial { Outcome, Seen }

pub fn side_by_side(processor: Processor, program: Program, outcomes: [Outcome]) -> Text {
  var cells: List<List<Text>> = [["", "#", "native", "guest"]]
  if program.heading(processor) is some(heading) { cells.push([heading, "#"]) }

  parting = outcomes.find_where(outcome => outcome.differs())
  for position, outcome in outcomes {
    var remarks = List<Text>()
    if outcome.route is some(route) { remarks.push(describe_route(route)) }
    if outcome.differs() {
      remarks.push(if position == parting { "<-- the runs part ways" } else { "<--" })
    }

    source = program.steps[position].source(processor)
    cells.push([source, "#", describe(outcome.native), describe(outcome.guest), remarks.join(" ")])
  }

  columns(cells)
}

// Says how many of a program's instructions the monitor had to carry out.
pub fn cost(outcomes: [Outcome]) -> Text {
  routes = outcomes.filter_map(outcome => outcome.route)
  count = routes.count(route => route.is_by_monitor)
  "Instructions carried out by the monitor: {count} of {routes.size}."
}

// Lines up the cells of several lines, and indents them.
pub fn columns(cells: [List<Text>]) -> Text {
  unicode.format_table(cells, []).lines().map(line => "  {line.trim_end()}\n").join("")
}

pub fn describe(seen: Seen) -> Text {
  match seen {
    :nothing => ""
    :value(value) => "{value}"
    :trap => "trap"
  }
}

table describe_route(route: Route) -> Str {
  :interpreted => "interpreted by the monitor"
  :patched     => "patched, so the monitor imitated it"
  :imitated    => "trapped to the monitor, which imitated it"
  :direct      => "ran without the monitor"
  :escaped     => "ran without the monitor, and reached the host's own state"
}
