// Finds the columns that `--drop` names.
import ./dataset { Dataset }

// Why a name's column can't be dropped.
pub table Problem | message: Str {
  unknown         | "no column has that name"
  not_numeric     | "it isn't numeric"
  no_leader       | "it doesn't closely follow any column that's kept"
}

pub data Refusal { name: Text, problem: Problem }

pub data CannotDrop { refusals: List<Refusal> }

// Returns the named columns' positions among the numeric ones, or fails with every name that has
// none.
pub fn positions(dataset: Dataset, names: [Text]) -> Set<Size> {
  header = dataset.columns.map(column => column.name) + dataset.skipped.map(column => column.name)
  var found = Set<Size>(), refusals = List<Refusal>()
  for name in names.sorted() {
    match header.find(name) {
      some(at) if at < dataset.columns.size => found.add(at)
      some(_) => refusals.push_unique(Refusal { name, problem: :not_numeric })
      none => refusals.push_unique(Refusal { name, problem: :unknown })
    }
  }

  if not refusals.is_empty() { fail CannotDrop { refusals } }
  found
}
