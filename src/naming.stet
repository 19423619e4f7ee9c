// Finds the columns that `--drop` names.
import printf
import unicode
import ./dataset { Dataset }

// Why a name's column can't be dropped.
pub table Problem | message: Str {
  unknown         | "no column has that name"
  ambiguous       | "several columns are shown with that name"
  not_numeric     | "it isn't numeric"
  no_leader       | "it doesn't closely follow any column that's kept"
}

pub data Refusal { name: Text, problem: Problem }

pub data CannotDrop { refusals: List<Refusal> }

// Returns the named columns' positions among the numeric ones, or fails with every name that has
// none.
pub fn positions(dataset: Dataset, names: [Text]) -> Set<Size> {
  header = dataset.columns.map(column => column.name) + dataset.skipped.map(column => column.name)

  // The heat map differs from the tables, since it replaces direction marks too.
  shown = header.map(name => [as_shown(name), printf.replace_control_chars(name)])
  var found = Set<Size>(), refusals = List<Refusal>()
  for name in names.sorted() {
    match meanings(header, shown, name) {
      [at] if at < dataset.columns.size => found.add(at)
      [_] => refusals.push_unique(Refusal { name, problem: :not_numeric })
      [] => refusals.push_unique(Refusal { name, problem: :unknown })
      else => refusals.push_unique(Refusal { name, problem: :ambiguous })
    }
  }

  if not refusals.is_empty() { fail CannotDrop { refusals } }
  found
}

// A column's name as the report's tables show it, with control characters replaced and direction
// marks left out.
pub fn as_shown(name: Text) -> Text { unicode.format_table([[name]], []).trim_suffix("\n") }

// Returns the position of the column that has just this name, or else of all that are shown so.
fn meanings(header: [Text], shown: [[Text; 2]], name: Text) -> List<Size> {
  if header.find(name) is some(at) { return [at] }
  List.filled_by(shown.size, at => Size(at)).filter(at => shown[at].has(name))
}
