// Finds the columns that `--drop` names.
import printf
import unicode
import ./column { Column }
import ./dataset { Dataset }

// Why a name's column can't be dropped.
pub table Problem | message: Str {
  unknown         | "no column has that name"
  ambiguous       | "several columns are shown with that name"
  not_numeric     | "it isn't numeric"
  no_leader       | "it doesn't closely follow any column that's kept"
}

pub data Refusal { name: Text, problem: Problem }

pub data CannotDrop { refusals: List<Refusal> }

// Returns the named columns' positions among the numeric ones, or fails with every name that has
// none.
pub fn positions(dataset: Dataset, names: [Text]) -> Set<Size> {
  // No name is passed over, and no column is taken that wasn't named.
  claim if succeeds {
    (every name in names {
      any at in result { is_called(dataset.columns, at, name) }
    })
      and every at in result {
        any name in names { is_called(dataset.columns, at, name) }
      }
  }

  // The numeric columns' own names are never refused.
  claim if are_own_names(dataset.columns, names) { succeeds }

  header = dataset.columns.map(column => column.name) + dataset.skipped.map(column => column.name)

  // The heat map differs from the tables, since it replaces direction marks too.
  shown = header.map(name => [as_shown(name), printf.replace_control_chars(name)])
  var found = Set<Size>(), refusals = List<Refusal>()
  sorted = names.sorted()
  for turn, name in sorted {
    invariant if are_own_names(dataset.columns, names) { refusals.is_empty() }
    invariant if refusals.is_empty() {
      every done in 0..turn {
        any at in found { is_called(dataset.columns, at, sorted[done]) }
      }
    }

    prove names.has(name)
    prove every at, column in dataset.columns { header[at] == column.name }
    match meanings(header, shown, name) {
      [at] if at < dataset.columns.size => found.add(at)
      [_] => refusals.push_unique(Refusal { name, problem: :not_numeric })
      [] => refusals.push_unique(Refusal { name, problem: :unknown })
      else => refusals.push_unique(Refusal { name, problem: :ambiguous })
    }
  }

  if not refusals.is_empty() { fail CannotDrop { refusals } }
  found
}

spec fn are_own_names(columns: [Column], names: [Text]) -> Bool {
  every name in names {
    any column in columns { column.name == name }
  }
}

spec fn is_called(columns: [Column], at: Size, name: Text) -> Bool {
  columns.get(at) is some(column)
    and (name == column.name
      or name == as_shown(column.name)
      or name == printf.replace_control_chars(column.name))
}

// A column's name as the report's tables show it, with control characters replaced and direction
// marks left out.
pub fn as_shown(name: Text) -> Text { unicode.format_table([[name]], []).trim_suffix("\n") }

// Returns the position of the column that has just this name, or else of all that are shown so.
fn meanings(header: [Text], shown: [[Text; 2]], name: Text) -> List<Size> {
  claim if header.find(name) is some(at) {
    result == [at]
  } else {
    every at in result {
      at < shown.size and (shown[at][0] == name or shown[at][1] == name)
    }
  }

  if header.find(name) is some(at) { return [at] }
  List.filled_by(shown.size, at => Size(at)).filter(at => shown[at].has(name))
}
