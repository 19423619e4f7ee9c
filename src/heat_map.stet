// Draws the scores as text. If there are more columns than lines, neighbors share a line.
import parallel
import printf
import unicode
import ./column { Column }
import ./matrix { Matrix }
import ./ordering
import ./score { Score }

const name_width = 24

// How far apart the numbers above the map are, in cells.
const tick_step = 5

table Shade | from_percent: Int | mark: Str {
  faint     | 0                 | "·"
  light     | 30                | "░"
  medium    | 50                | "▒"
  dark      | 70                | "▓"
  full      | 90                | "█"
}

// A cell is two characters wide, which makes it about square. The first can show a minus sign.
fn cell(shown: Score?) -> Text {
  found = shown else return "  "
  shade = Shade.all.last_where(shade => 100 * found.abs() >= shade.from_percent * score.perfect)
    else panic("the faintest shade starts at 0")
  sign = if shade is :faint { " " } else if found < 0 { "-" } else { shade.mark }
  "{sign}{shade.mark}"
}

// Returns a strength, with no sign. A mean would wash out a few close pairs among many unrelated
// ones, and those are what's sought.
fn strongest_between(scores: Matrix, xs: [Size], ys: [Size]) -> Score? {
  var strongest: Score? = none
  for x in xs {
    for y in ys {
      found = scores.score(x, y) else continue
      strongest = max(found.abs(), strongest else 0)
    }
  }

  strongest
}

fn label(columns: [Column], line: [Size]) -> Text {
  name = unicode.truncate(printf.replace_control_chars(columns[line[0]].name), name_width)
  if line.size == 1 { name } else { "{name} +{line.size - 1}" }
}

fn ruler(count: Size) -> Text {
  var ticks = " 1"
  for number in tick_step..=count by tick_step {
    ticks.add("{number}".pad_start(2 * number - ticks.size))
  }

  ticks
}

fn legend(is_pooled: Bool) -> Text {
  shades = Shade.all[1..].map(shade => "{shade.mark.repeat(2)} {F64(shade.from_percent) / 100.0}+")
  note = if is_pooled {
    "A line holds several columns, and a cell shows the strongest pair it covers."
  } else {
    `A minus marks a negative score, and \ is a column with itself.`
  }

  "  {Shade.faint.mark} weak  {shades.join("  ")}  blank: no score\n  {note}\n"
}

// Columns that have no score at all are left out. Returns "" if there's nothing to draw.
pub fn draw(columns: [Column], scores: Matrix, max_lines: Size) -> Text {
  if max_lines == 0 { return "" }
  order = ordering.related_adjacent(scores).filter(column => scores.has_any_score(column))
  if order.is_empty() { return "" }
  count = min(max_lines, order.size)
  lines = List.filled_by(count, at => order[at * order.size / count..(at + 1) * order.size / count])
  is_pooled = count < order.size
  margin = 2 + "{count}".size

  var map = "Heat map\n{" ".repeat(margin)} {ruler(count)}\n"
  for down, xs in lines {
    cells = parallel.map(lines, ys => {
      if is_pooled { return cell(strongest_between(scores, xs, ys)) }
      if xs == ys { ` \` } else { cell(scores.score(xs[0], ys[0])) }
    })

    number = "{down + 1}".pad_start(margin)
    map.add("{number} {cells.join("")}  {label(columns, xs)}\n")
  }

  map + legend(is_pooled)
}
