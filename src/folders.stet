// Reads the input folder, and replaces the output folder.
import file_trees
import io
import system
import ./inputs { Files }
import ./report { Output, Report }

pub fn read_files(folder: Path) -> Files {
  Files {
    scales: io.read_text("{folder}/scales.csv"),
    ingredients: io.read_text("{folder}/ingredients.csv"),
    formulas: io.read_text("{folder}/formulas.csv"),
    limits: io.read_text("{folder}/limits.csv"),
    routes: read_if_present("{folder}/routes.csv"),
    stock: read_if_present("{folder}/stock.csv"),
  }
}

// A link to nothing is present, and fails, or every route or stocked premix would go in silence.
fn read_if_present(path: Path) -> Text? {
  if io.exists(path) { io.read_text(path) } else { none }
}

pub data ForeignFile { name: Text }

// The whole folder is swapped at once, so that its batches and premixes always come from one run.
// That removes what it held, so it may hold nothing but an earlier report.
pub fn save_report(folder: Path, report: Report) {
  names = io.list_names(folder) catch io.Error { reason: :missing, .. } { [] }
  for name in names {
    is_output = Output.all.any(output => output.file_name == name)
    if not is_output or io.stat("{folder}/{name}")?.kind == :folder { fail ForeignFile { name } }
  }

  options = system.TreeOptions {
    max_total_bytes: Size.largest(),
    mode: 0o666,
    replace_target: true,
  }

  file_trees.save_tree_with(folder, options, tree => {
    for output in Output.all {
      tree.add_file(output.file_name, add => add(report.file(output)))
    }
  })
}
