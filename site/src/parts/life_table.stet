// Every cylinder that has been lit, with the days that it saw.
import fields
import extra/data_table
import ../rules/history { Life }
import ../rules/spells { in_ordinary_days }
import ../rules/usage { Verdict }
import ../today
import ../words

data Line {
  number: Int,
  dates: Text,
  ordinary: Int,
  busy: Int,
  away: Int,
  worth: Int?,
  verdict: Text,
}

Line is fields.Fields

table describe(verdict: Verdict?) -> Str {
  none             => "Still in use"
  some(:usual)     => "Counted"
  some(:short)     => "Short-lived"
  some(:long)      => "Too long to trust"
  some(:never_lit) => "Never lit"
  some(:too_old)   => "Too old to count"
}

fn line_for(life: Life) -> Line {
  Line {
    number: life.number,
    dates: match life.until {
      some(until) => words.dates(life.since, until, today.day)
      none => "since {words.date(life.since, today.day)}"
    },
    ordinary: life.days.ordinary,
    busy: life.days.busy,
    away: life.days.away,
    worth: if life.until is none { none } else { in_ordinary_days(life.gas) },
    verdict: describe(life.verdict),
  }
}

pub view LifeTable(lives: List<Life>) {
  live columns = [
    data_table.column("number", "Cylinder"),
    data_table.column("dates", "In use", sortable: false),
    data_table.column("ordinary", "Ordinary", numeric: true),
    data_table.column("busy", "Busy", numeric: true),
    data_table.column("away", "Away", numeric: true),
    data_table.column("worth", "As ordinary days", numeric: true),
    data_table.column("verdict", "Verdict"),
  ]
  live table = data_table.table(
    lives.map(line_for),
    line => "{line.number}",
    @columns,
    default_sort: "-number",
  )

  <data_table.Table
    table={@table}
    label="Cylinders"
    empty="No cylinder has been connected yet."
    class="lives"
  >
    view cell(line, field) {
      match field {
        "verdict" => <span class="badge" class.danger={line.verdict == describe(some(:short))}>
          {line.verdict}
        </span>
        "number" => "No. {line.number}"
        else => "{@table.cell_text(line, field)}"
      }
    }
  </data_table.Table>
  if @table.page_count > 1 { <data_table.Footer table={@table}/> }
}
