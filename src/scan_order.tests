// Tests that tied scans are refused if the newest come first, and only then.
import server/scenarios { CommandResult }
import ./batch { Batch }
import ./batches { Drug, Few, Lot, parse_rows, receipt }
import ./command { refusal, run_on, warm_tote_log }
import ./helpers { scans_header }

test "scans that are newest first are refused at a batch's first tie, whatever --at says"
    with scenarios {
  scans = scans_header + """
    2027-01-04T08:40:00Z,discard,Insulin,N41,9,Depot,
    2027-01-04T08:30:00Z,dispense,Insulin,N41,1,Depot,
    2027-01-04T08:30:00Z,move,Insulin,N41,5,Tote,Depot
    2027-01-04T08:01:00Z,receive,Insulin,N41,5,,Depot
    2027-01-04T08:00:00Z,receive,Insulin,N41,5,,Tote

    """

  expect run_on(scans, [warm_tote_log], each("", "--at 2027-01-04T08:00:00Z"), max_warm: "20m")
    == refusal(
      "scans.csv:4: the newest scans come first, and this one has the same batch and time as "
        + "line 3, so their order is in doubt. Please list the scans as they happened"
    )
}

test "scans that are newest first are accepted if only different batches tie" with scenarios {
  scans = scans_header + """
    2027-01-04T08:30:00Z,move,Insulin,00417,5,Tote,Depot
    2027-01-04T08:00:00Z,receive,Vaccine,417,3,,Depot
    2027-01-04T08:00:00Z,receive,Insulin,00417,5,,Tote

    """

  expect run_on(scans, [warm_tote_log], max_warm: "20m") == CommandResult {
    exit_code: 1,
    stdout: """
      Stock at 2027-01-04 08:30 UTC: hold 5 packs for review.
      8 packs received = 5 to hold + 3 within limits + 0 dispensed + 0 discarded

      HOLD FOR REVIEW
      Place  Product  Batch  Packs  Over the limit
      Depot  Insulin  00417  5      warm 30m

      HOW THE EXPOSURE BUILT UP

      5 packs of Insulin, batch 00417, in Depot
        warm for 30m, OVER the limit of 20m
          2027-01-04 08:00 to 2027-01-04 08:30  Tote  30m, up to 15 °C  total 30m

      """,
  }
}

data Delivery { at: Few, drug: Drug, lot: Lot }

fn parse_deliveries(deliveries: [Delivery]) -> List<Batch> {
  parse_rows([deliveries.map(it => receipt(it.drug, it.lot.code, it.at)).join("\n")])
}

test "scans that are listed backwards are refused, or else applied as they happened" (
  deliveries: List<Delivery>,
) {
  listed = deliveries.sorted_by(it => it.at).reversed()
  if listed.first()?.at == listed.last()?.at { return }  // Nothing shows that these are backwards.

  batches = parse_deliveries(listed) catch e {
    above = listed[..e.line - 2]
    expect above.has(listed[e.line - 2]) and Set.of(above).size == above.size
    return
  }

  for batch in batches {
    expect batch.scans.map(scan => scan.line).reversed().is_sorted()
  }
}

test "ties are accepted if all the times are the same, or if any is later than the one above" (
  deliveries: List<Delivery>,
  position: u8,
) {
  expect parse_deliveries(deliveries.map(it => Delivery { ..it, at: 0 })) succeeds

  listed = deliveries.sorted_by(it => it.at).reversed()
  cut = Int(position) % (listed.size + 1)
  tied = Delivery { at: 1, drug: :insulin, lot: :plain }
  later = Delivery { at: 2, drug: :vaccine, lot: :plain }
  expect parse_deliveries(listed[..cut] + [tied, tied, later] + listed[cut..]) succeeds
}
