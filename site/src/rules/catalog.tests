import ./inquiry { Inquiry }
import ./moves
import ./samples { by_hand, expect_telling_results }

// These were worked out by a separate program.
test "each tray has the expected assemblies and budget" {
  trays = six_trays.map(case => case.tray())
  expect trays.map(tray => tray.assemblies.size) == [2, 4, 6, 6, 10, 12]
  expect trays.map(tray => tray.par()) == [1, 4, 4, 4, 6, 6]
  expect trays.map(tray => tray.budget) == [3, 6, 5, 5, 7, 6]
}

test "whatever whole pots a player builds are among the tray's assemblies" {
  case = each(six_trays)
  (listed, built) = (case.tray().assemblies, by_hand(case.courses()))
  expect listed.size == built.size and built.all(layout => listed.has(layout))
}

test "the plan earns three stars, whatever the truth is" {
  tray = each(six_trays).tray()
  for truth, originals in tray.assemblies {
    var inquiry = Inquiry(tray, truth)
    for test in tray.plan {
      if inquiry.refusal(test) != :nothing_to_learn { _ = inquiry.run(test) }
    }

    expect inquiry.submit(originals, tray.plan) == :established and inquiry.stars() == 3
  }
}

test "every result that the lab can give rules out one neighbor and strengthens another" {
  expect_telling_results(each(six_trays).tray())
}

// The flask's lip fits straight onto its base, which leaves its bulbs with no pot.
test "the only join that leads nowhere is in the shrine" {
  case = each(six_trays)
  assemblies = case.tray().assemblies
  dead_ends = assemblies[0].edges().filter(edge => {
    fits = moves.fitting(assemblies[0], edge)
    fits.any(other => not assemblies.any(layout => layout.are_joined(edge, other)))
  })

  expected: List<Int> = if case == :shrine { [0, 1, 8, 9] } else { [] }
  expect dead_ends.map(edge => Int(edge.shard)) == expected
}
