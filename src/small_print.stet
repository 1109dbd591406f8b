// Draws the night's thefts in columns, without comment.
import markup
import ./ink
import ./night { Record }
import ./passage { Passage, heading, rows }
import ./script { Sleepers }
import ./time_of_night { clock_time }
import ./wording { reckoning, theft_report }

const row_height = 16
const type_size = 12.5
const column_width = 430
const indent = 76  // from a column's edge to its reports, past the times

// A theft as it's printed.
data Notice { time: Text, report: Text }

fn column(notices: [Notice], x: Int, top: Int) -> Passage {
  var svg: Html = "", y = top
  for Notice { time, report } in notices {
    svg.add("<text x='{x + indent - 10}' y='{y + row_height}' text-anchor='end'>{time}</text>")
    for row in rows(report, F64(column_width - indent) / type_size) {
      y += row_height
      svg.add("<text x='{x + indent}' y='{y}'>{row}</text>\n")
    }
  }

  Passage { svg, bottom: y }
}

// No theft is left out, so this takes as much of the poster below `top` as it needs.
pub fn draw(record: Record, sleepers: Sleepers, top: Int) -> Passage {
  notices = record.entries.filter_map(entry => {
    report = try theft_report(entry, sleepers)
    Notice { time: clock_time(entry.minute), report }
  })

  var list: Html = "", bottom = top + 10 + row_height
  if notices.is_empty() {
    list = "<text x='{ink.centre}' y='{bottom}' text-anchor='middle'>None.</text>"
  } else {
    columns = notices.chunks(notices.size.ceil_div(2)).list()
    for at, half in columns {
      x = ink.centre - columns.size * column_width / 2 + at * column_width
      drawn = column(half, x, top + 10)
      list.add(drawn.svg)
      bottom = max(bottom, drawn.bottom)
    }
  }

  bottom += 26
  svg: Html = """
    {heading("THE NIGHT’S THEFTS", top)}
    <g id="thefts" font-size="{type_size}" fill="{ink.black}">
    {list}</g>
    {ink.plain_line(reckoning(record, sleepers), F64(bottom), 13.0, 880.0)}
    """
  Passage { svg, bottom }
}
