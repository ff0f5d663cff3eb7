// Formulas that differ only in name get the same answer.
import server/scenarios { run_command }
import ../units { Percent }
import ./mills {
  bran_feed, coarse_bulk, released, saved, with_stocked_mill, with_trace_feed, write_formulas,
  write_limits, write_routes,
}

test "of two identical formulas, both get the batch that one can share" with scenarios {
  with_trace_feed(() => {
    write_routes(coarse_bulk)
    twin = each("gilt", "piglet", "weaner")
    traces: List<(Str, Percent)> = [("selenite", 0.00422), ("iodate", 0.00063)]
    write_formulas(
      bran_feed(twin, 500, traces)
        + bran_feed("pig", 500, traces)
        + bran_feed("sow", 2000, [("selenite", 0.00766), ("iodate", 0.00109)])
    )
    write_limits(
      "{twin},selenium,,0.422\n{twin},iodine,,0.63\npig,selenium,,0.422\npig,iodine,,0.63\n"
    )
    expect run_command("in out") == released(
      "Released 3 of 3 formulas, with 2 premixes.\nPM-EF71BF93C03D is for {twin}, pig, sow.\n"
        + "PM-F5E1DCB19415 is for {twin}, pig.\n"
    )
  })
}

test "two identical formulas get the same premixes beside a third that nearly agrees"
    with scenarios {
  with_trace_feed(() => {
    write_routes(coarse_bulk)
    traces: List<(Str, Percent)> = [("selenite", 0.00305), ("iodate", 0.00256)]
    write_formulas(
      bran_feed("gilt", 1000, traces)
        + bran_feed("pig", 1000, traces)
        + bran_feed("sow", 1000, [("selenite", 0.00449), ("iodate", 0.00367)])
    )
    expect run_command("in out") == released(
      "Released 3 of 3 formulas, with 3 premixes.\nPM-AF71BAB933D2 is for gilt, pig.\n"
        + "PM-4AA150A8D01D is for gilt, pig.\nPM-C21BBF14EC94 is for sow.\n"
    )
  })
}

test "identical formulas get the same steps with both kinds of premix, in any order of rows"
    with scenarios {
  with_stocked_mill(() => {
    traces: List<(Str, Percent)> = [("selenite", 0.002003), ("iodate", 0.001), ("cobalt", 0.001)]
    write_formulas(
      bran_feed("pig", 1000, traces)
        + "gilt,1000,cobalt,0.001\ngilt,1000,iodate,0.001\ngilt,1000,selenite,0.002003\n"
        + "gilt,1000,bran,10\ngilt,1000,corn,89.995997\n"
    )
    write_limits("pig,selenium,0.2003,\ngilt,selenium,0.2003,\n")
    expect run_command("in out") == released(
      "Released 2 of 2 formulas, with 2 premixes.\nPM-408EE1490474 (in stock) is for pig, gilt.\n"
        + "PM-96A265E6E85F is for pig, gilt.\n"
    )

    rows = saved("batches.csv").lines()
    pig = rows.filter_map(row => row.strip_prefix("pig,"))
    expect rows.filter_map(row => row.strip_prefix("gilt,")) == pig
    expect pig.has("1000,5,PM-408EE1490474,micro,5.01")
  })
}
