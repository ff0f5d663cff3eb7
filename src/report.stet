// Lays out the outcomes as CSV files, and as a summary for the terminal.
import csv
import ./batch { Batch }
import ./explanation { explain }
import ./formula { Limit, Nutrient }
import ./mill { Mill }
import ./nutrition { breach, original_level, weighed_level }
import ./outcome { Outcome }
import ./recipe { Line }
import ./units { Level, Weight, kilograms }
import ./premix_list { premixes_used }

pub table Output | file_name: Str {
  batches        | "batches.csv"
  premixes       | "premixes.csv"
  drift          | "drift.csv"
  withheld       | "withheld.csv"
}

pub data Report { outcomes: List<Outcome>, nutrients: List<Nutrient>, mill: Mill }

pub fn Report.file(self, output: Output) -> Text {
  match output {
    :batches => @batches()
    :premixes => @premixes()
    :drift => @drift()
    :withheld => @withheld()
  }
}

fn Report.batches(self) -> Text {
  var out = csv.Writer.for_programs(',', :lf)
  out.write_row(["formula", "batch_kg", "step", "ingredient", "scale", "kg"])
  for outcome in @outcomes {
    :released(approved) = outcome else continue
    batch = approved.batch
    doses = batch.doses.map(dose => Line { ingredient: dose.premix.name, steps: dose.steps })
    write_steps(
      edit out,
      batch.formula.name,
      batch.formula.batch_weight,
      batch.direct.lines + doses,
    )
  }

  out.take_text()
}

fn Report.premixes(self) -> Text {
  var out = csv.Writer.for_programs(',', :lf)
  out.write_row(["premix", "batch_kg", "step", "ingredient", "scale", "kg"])
  for used in premixes_used(@outcomes) {
    premix = used.premix
    lines = premix.recipe.lines.map(line => Line {
      ..line,
      ingredient: @mill.stock.spelling(premix, line.ingredient),
    })

    write_steps(edit out, premix.name, premix.recipe.target, lines)
  }

  out.take_text()
}

fn write_steps(edit out: csv.Writer, name: Str, target: Weight, lines: [Line]) {
  var number = 0
  for line in lines {
    for step in line.steps {
      number += 1
      out.write_row([
        name,
        kilograms(target),
        "{number}",
        line.ingredient,
        step.scale.name,
        kilograms(step.weight),
      ])
    }
  }
}

fn Report.drift(self) -> Text {
  var out = csv.Writer.for_people(',', line_ending: :lf)
  out.write_row([
    "formula", "status", "nutrient", "original", "weighed", "drift", "drift_percent", "min", "max",
    "within_limits",
  ])
  for outcome in @outcomes {
    match outcome {
      :released(approved) => @write_drift(edit out, approved.batch, "released")
      :withheld(_, :outside_limits(batch)) => @write_drift(edit out, batch, "withheld")
      :withheld(_, _) => {}  // It has no batch to compare.
    }
  }

  out.take_text()
}

fn Report.write_drift(self, edit out: csv.Writer, batch: Batch, status: Str) {
  for nutrient in @nutrients {
    original = original_level(batch.formula, nutrient)
    weighed = weighed_level(batch, nutrient)
    drift = weighed.minus(original)
    limit = batch.formula.limits.get(nutrient.name) else Limit {}
    out.write_row([
      batch.formula.name,
      status,
      nutrient.name,
      original.decimal(),
      weighed.decimal(),
      drift.decimal(),
      drift.percent_of(original)?.decimal() else "",
      bound_cell(limit.min),
      bound_cell(limit.max),
      if breach(weighed, limit) is none { "yes" } else { "no" },
    ])
  }
}

fn bound_cell(bound: Level?) -> Text {
  bound.map(level => level.text().without_trailing_zeros()) else ""
}

fn Report.withheld(self) -> Text {
  var out = csv.Writer.for_people(',', line_ending: :lf)
  out.write_row(["formula", "reason"])
  for (name, reason) in @reasons() { out.write_row([name, reason]) }
  out.take_text()
}

// The name of each withheld formula, and why it is.
fn Report.reasons(self) -> List<(Text, Text)> {
  @outcomes.filter_map(outcome => match outcome {
    :withheld(formula, refusal) =>
      some((formula.name, explain(formula, refusal, @nutrients, @mill)))
    :released(_) => none
  })
}

pub fn Report.summary(self) -> Text {
  premixes = premixes_used(@outcomes)
  reasons = @reasons()
  released = @outcomes.size - reasons.size
  var lines: List<Text> = [
    "Released {released.with_commas()} of {@outcomes.size.with_noun("formula", "formulas")}, "
      + "with {premixes.size.with_noun("premix", "premixes")}.",
  ]
  for used in premixes {
    label = if used.premix.is_stocked { " (in stock)" } else { "" }
    lines.push("{used.premix.name}{label} is for {used.formulas.join(", ")}.")
  }

  used_names = Set.of(premixes.map(used => used.premix.name))
  for _, listing in @mill.stock.listings {
    name = listing.name
    if not used_names.has(name) { lines.push("{name} is in stock, but no formula uses it.") }
  }

  for (name, reason) in reasons { lines.push("Withheld {name}: {reason}.") }
  lines.join("\n")
}
