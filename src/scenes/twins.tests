// Formulas that differ only in name get the same answer.
import server/scenarios { run_command }
import ../units { Percent }
import ./mills {
  bran_feed, coarse_bulk, released, with_trace_feed, write_formulas, write_limits, write_routes,
}

test "of two identical formulas, both get the batch that one can share" with scenarios {
  with_trace_feed(() => {
    write_routes(coarse_bulk)
    twin = each("gilt", "piglet", "weaner")
    traces: List<(Str, Percent)> = [("selenite", 0.00422), ("iodate", 0.00063)]
    write_formulas(
      bran_feed(twin, 500, traces)
        + bran_feed("pig", 500, traces)
        + bran_feed("sow", 2000, [("selenite", 0.00766), ("iodate", 0.00109)])
    )
    write_limits(
      "{twin},selenium,,0.422\n{twin},iodine,,0.63\npig,selenium,,0.422\npig,iodine,,0.63\n"
    )
    expect run_command("in out") == released(
      "Released 3 of 3 formulas, with 2 premixes.\nPM-EF71BF93C03D is for {twin}, pig, sow.\n"
        + "PM-F5E1DCB19415 is for {twin}, pig.\n"
    )
  })
}

test "two identical formulas get the same premixes beside a third that nearly agrees"
    with scenarios {
  with_trace_feed(() => {
    write_routes(coarse_bulk)
    traces: List<(Str, Percent)> = [("selenite", 0.00305), ("iodate", 0.00256)]
    write_formulas(
      bran_feed("gilt", 1000, traces)
        + bran_feed("pig", 1000, traces)
        + bran_feed("sow", 1000, [("selenite", 0.00449), ("iodate", 0.00367)])
    )
    expect run_command("in out") == released(
      "Released 3 of 3 formulas, with 3 premixes.\nPM-AF71BAB933D2 is for gilt, pig.\n"
        + "PM-4AA150A8D01D is for gilt, pig.\nPM-C21BBF14EC94 is for sow.\n"
    )
  })
}
