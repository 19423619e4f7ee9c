// Draws the scores as text. If there are more columns than lines, neighbors share a line.
import parallel
import printf
import ./column { Column }
import ./matrix { Matrix }
import ./ordering
import ./score { Score }

// How far apart the numbers above the map are, in cells.
const tick_step = 5

table Shade | from_percent: Int | mark: Str {
  faint     | 0                 | "·"
  light     | 30                | "░"
  medium    | 50                | "▒"
  dark      | 70                | "▓"
  full      | 90                | "█"
}

// A cell is two characters wide, which makes it about square. The first can show a minus sign.
fn cell(shown: Score?) -> Text {
  found = shown else return "  "
  shade = Shade.all.last_where(shade => 100 * found.abs() >= shade.from_percent * score.perfect)
    else panic("the faintest shade starts at 0")
  sign = if shade is :faint { " " } else if found < 0 { "-" } else { shade.mark }
  "{sign}{shade.mark}"
}

// Below any strength.
const no_strength = -1

// `result[a][b]` is the strength of the strongest pair that has its later column in line a and its
// earlier one in line b. A mean would wash out a few close pairs among many unrelated ones, and
// those are what's sought.
fn strongest_by_line(scores: Matrix, lines: [[Size]]) -> List<List<Int>> {
  var line_of = List.filled(scores.size, 0)  // A column that has no line has no scores.
  for at, line in lines {
    for column in line { line_of[column] = at }
  }

  parallel.map(lines, line => {
    var strongest = List.filled(lines.size, no_strength)
    for column in line {
      scores.each_before(column, (other, found) => {
        strongest[line_of[other]] = max(strongest[line_of[other]], found.abs())
      })
    }

    strongest
  })
}

fn label(columns: [Column], line: [Size]) -> Text {
  name = printf.replace_control_chars(columns[line[0]].name)
  if line.size == 1 { name } else { "{name} +{line.size - 1}" }
}

fn ruler(count: Size) -> Text {
  var ticks = " 1"
  for number in tick_step..=count by tick_step {
    ticks.add("{number}".pad_start(2 * number - ticks.size))
  }

  ticks
}

fn legend(is_pooled: Bool) -> Text {
  shades = Shade.all[1..].map(shade => "{shade.mark.repeat(2)} {F64(shade.from_percent) / 100.0}+")
  note = if is_pooled {
    "A line holds several columns, and a cell shows the strongest pair it covers."
  } else {
    `A minus marks a negative score, and \ is a column with itself.`
  }

  "  {Shade.faint.mark} weak  {shades.join("  ")}  blank: no score\n  {note}\n"
}

// Columns that have no score at all are left out. Returns "" if there's nothing to draw.
pub fn draw(columns: [Column], scores: Matrix, max_lines: Size) -> Text {
  if max_lines == 0 { return "" }
  order = ordering.related_adjacent(scores).filter(column => scores.has_any_score(column))
  if order.is_empty() { return "" }
  count = min(max_lines, order.size)
  lines = List.filled_by(count, at => order[at * order.size / count..(at + 1) * order.size / count])
  is_pooled = count < order.size
  pooled: List<List<Int>> = if is_pooled { strongest_by_line(scores, lines) } else { [] }
  margin = 2 + "{count}".size

  var map = "Heat map\n{" ".repeat(margin)} {ruler(count)}\n"
  for down, xs in lines {
    cells = parallel.filled_by(count, across => {
      if is_pooled {
        strength = max(pooled[down][across], pooled[across][down])
        return cell(if strength == no_strength { none } else { Score.of(strength) })
      }

      if down == across { ` \` } else { cell(scores.score(xs[0], lines[across][0])) }
    })

    number = "{down + 1}".pad_start(margin)
    map.add("{number} {cells.join("")}  {label(columns, xs)}\n")
  }

  map + legend(is_pooled)
}
