// weighings INPUT OUTPUT [--premix-batch KG] [--tolerance PERCENT] [--agreement PERCENT]
import cli
import error
import io
import system
import ./folders
import ./inputs { Inputs }
import ./mill { Mill }
import ./outcome { settles }
import ./plan
import ./premix_list { agree_with_stock, check_stocked_names }
import ./report { Report }
import ./sheet { InputError }
import ./units { Kilograms, Percent }

// Converts percentage feed formulas into batches that a mill's scales can weigh.
data Options {
  // a folder with scales.csv, ingredients.csv, formulas.csv, limits.csv, and any routes.csv and
  // stock.csv
  input: cli.File,
  output: cli.File,                 // the folder to make or replace
  premix_batch: PremixBatch = 100,  // the weight of a batch of premix
  tolerance: Percent = 5,           // how far rounding may move an ingredient
  agreement: Percent = 1,           // how far sharing a premix may move an ingredient
}

type PremixBatch = Kilograms where 0.000001 <= it <= 1_000_000

Options is cli.Cli {
  input as "INPUT",
  output as "OUTPUT",
  premix_batch as "--premix-batch KG",
  tolerance as "--tolerance PERCENT",
  agreement as "--agreement PERCENT"
}

table Exit      | code: u8 {
  all_released  | 0
  some_withheld | 1
  bad_input     | 2
  not_saved     | 3
}

// What's saved is the conversion of the files that were read, with the options that were given.
claim before folders.save_report(_, report) {
  any cli.read<Options>(_, _, _, _, _) returned options {
    any inputs.parse(_) returned given { answers(report, given, options) }
  }
}

claim never uses files except [files.read, folders.save_report]

spec fn answers(report: Report, given: Inputs, options: Options) -> Bool {
  mill = report.mill
  mill.scales == given.scales
    and identical(mill.routes, given.routes)
    and identical(mill.carriers, given.carriers)
    and mill.premix_weight == options.premix_batch.units
    and mill.tolerance == options.tolerance
    and mill.agreement == options.agreement
    and identical(report.nutrients, given.nutrients)
    and agree_with_stock(report.outcomes, mill.stock.value)
    and report.outcomes.size == given.formulas.size
    and every at, formula in given.formulas {
      settles(report.outcomes[at], formula, given.nutrients, mill, :plain)
    }
}

fn stop(exit: Exit, message: Str) -> u8 {
  io.report(exit.code, "weighings: {system.unquoted_line(message)}")
}

fn convert(options: Options) -> Report {
  folder = folders.InputFolder.list(options.input.path())
  for name in folder.unread_csv_files() {
    Log.line(
      "weighings: warning: {system.unquoted_line(name)} wasn't read, since no input file has that name"
    )
  }

  given = inputs.parse(folder.read_files())
  mill = Mill {
    scales: given.scales,
    carriers: given.carriers,
    premix_weight: options.premix_batch.units,
    tolerance: options.tolerance,
    agreement: options.agreement,
    routes: given.routes,
  }.with_stock(given.stock)

  outcomes = plan.convert_all(given.formulas, given.nutrients, mill)
  check_stocked_names(outcomes, mill.stock.value)
  Report { outcomes, nutrients: given.nutrients, mill }
}

fn main() -> u8 {
  options = cli.read<Options>("weighings") catch e { return cli.report(e) }
  report = convert(options) catch e {
    return stop(:bad_input, match e {
      InputError(mistake) => mistake.message
      io.Error(failure) => failure.unquoted()
    })
  }

  output = options.output
  folders.save_report(output.path(), report) catch e {
    return stop(:not_saved, match e {
      folders.ForeignFile(file) => "won't replace {output.text()}, since it holds {file.name}"
      io.Error(failure) => failure.unquoted()
      error.Error(failure) => "couldn't save {failure.operator_message()}"
    })
  }

  Console.print(report.summary())
  exit: Exit = if report.outcomes.all(outcome => outcome is :released(_)) {
    :all_released
  } else {
    :some_withheld
  }

  exit.code
}
