// Reads the input folder, and replaces the output folder.
import file_trees
import io
import system
import ./inputs { Files }
import ./report { Output, Report }
import ./sheet { InputError }

table Input   | file_name: Str {
  scales      | "scales.csv"
  ingredients | "ingredients.csv"
  formulas    | "formulas.csv"
  limits      | "limits.csv"
  routes      | "routes.csv"
  stock       | "stock.csv"
}

fn Input.is_called(self, name: Str) -> Bool { name.equals_no_case_ascii(@file_name) }

pub type InputFolder { path: Path, names: List<Text> }

// If there's no such folder, reading its first file says so.
pub fn InputFolder.list(path: Path) -> InputFolder {
  names = io.list_names(path) catch io.Error { reason: :missing | :not_folder, .. } { [] }
  InputFolder { path, names }
}

// Any of these may be an input file that's misnamed.
pub fn InputFolder.unread_csv_files(self) -> List<Text> {
  @names.filter(
    name => name.lower_ascii().ends_with(".csv")
      and not Input.all.any(input => input.is_called(name))
  )
}

pub fn InputFolder.read_files(self) -> Files {
  Files {
    scales: io.read_text(@path_of(:scales)),
    ingredients: io.read_text(@path_of(:ingredients)),
    formulas: io.read_text(@path_of(:formulas)),
    limits: io.read_text(@path_of(:limits)),
    routes: read_if_present(@path_of(:routes)),
    stock: read_if_present(@path_of(:stock)),
  }
}

fn InputFolder.path_of(self, input: Input) -> Path {
  names = @names.filter(name => input.is_called(name))
  if names.size > 1 {
    fail InputError { message: "{names.join(" and ")} differ only in case, so remove one" }
  }

  "{@path}/{names.first() else input.file_name}"
}

// A link to nothing is present, and fails, or every route or stocked premix would go in silence.
fn read_if_present(path: Path) -> Text? {
  if io.exists(path) { io.read_text(path) } else { none }
}

pub data ForeignFile { name: Text }

// The whole folder is swapped at once, so that its batches and premixes always come from one run.
// That removes what it held, so it may hold nothing but an earlier report.
pub fn save_report(folder: Path, report: Report) {
  names = io.list_names(folder) catch io.Error { reason: :missing, .. } { [] }
  for name in names {
    is_output = Output.all.any(output => output.file_name == name)
    if not is_output or io.stat("{folder}/{name}")?.kind == :folder { fail ForeignFile { name } }
  }

  options = system.TreeOptions {
    max_total_bytes: Size.largest(),
    mode: 0o666,
    replace_target: true,
  }

  file_trees.save_tree_with(folder, options, tree => {
    for output in Output.all {
      tree.add_file(output.file_name, add => add(report.file(output)))
    }
  })
}
