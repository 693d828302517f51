import ./catalog { Case, six_trays }
import ./lab { Method }
import ./samples { Pick, bowls, jar, two_bowls }

const marks = Test { shard: 2, method: :marks }
const wall = Test { shard: 2, method: :wall }
const clay = Test { shard: 2, method: :clay }

// The truth is the jar, and there are two hours to spend.
fn begin() -> Inquiry {
  Inquiry(Tray.checked(two_bowls(), 1) else panic("it's a fair tray"), 0)
}

test "a test costs its hours, and reads the originals" {
  var inquiry = begin()
  expect inquiry.run(wall).reading == :wall(8)
  expect inquiry.hours_left() == 0
  expect inquiry.standing(inquiry.findings) == [jar()]
}

test "the lab refuses what can't be afforded, and what's already certain" {
  var inquiry = begin()
  expect inquiry.run(clay) fails Refusal.over_budget
  expect inquiry.run(Test { shard: 0, method: :marks }) fails Refusal.nothing_to_learn
  _ = inquiry.run(marks)
  expect inquiry.run(marks) fails Refusal.nothing_to_learn
  expect inquiry.hours_left() == 1
}

test "a proof earns three stars if it's as cheap as the plan, and otherwise two" {
  (test, stars) = each((marks, 3), (wall, 2))
  var inquiry = begin()
  _ = inquiry.run(test)
  expect inquiry.submit(jar(), [test]) == :established and inquiry.stars() == stars
}

test "a result only counts if it was both obtained and cited" {
  var inquiry = begin()
  _ = inquiry.run(marks)
  expect inquiry.submit(jar(), [wall]) == :unproved and inquiry.stars() == 1
}

test "a wrong guess closes the inquiry, and shows the originals" {
  var inquiry = begin()
  expect inquiry.originals() is none
  expect inquiry.submit(bowls(), []) == :mistaken and inquiry.stars() == 0
  expect inquiry.originals() == jar()
  expect inquiry.submit(jar(), []) fails Refusal.closed
  expect inquiry.run(marks) fails Refusal.closed
}

test "loose shards, and pots that a result contradicts, can't be submitted" {
  var inquiry = begin()
  finding = inquiry.run(marks)
  expect inquiry.submit(Layout.loose(two_bowls()), [marks]) fails Refusal.not_whole
  expect inquiry.submit(bowls(), []) fails Refusal.contradicted(finding)
}

test "a test that isn't cited doesn't cost the third star" {
  var inquiry = Inquiry(Case.kitchen.tray(), 1)
  (idle, needed) = (Test { shard: 6, method: :marks }, Test { shard: 6, method: :wall })
  last = Test { shard: 4, method: :wall }
  for test in [idle, needed, last] { _ = inquiry.run(test) }
  (cited, stars) = each(([needed, last][..], 3), ([idle, needed, last][..], 2), ([needed][..], 1))
  _ = inquiry.submit(copy inquiry.tray.assemblies[1], cited)
  expect inquiry.stars() == stars
}

// All that can be seen of a pot: each shard, its way up, and what each of its edges is joined to.
fn description(layout: Layout, pot: [Shard]) -> List<(Edge, Bool, Edge?)> {
  edges = layout.edges().filter(edge => pot.has(edge.shard))
  edges.map(edge => (edge, layout.places[edge.shard].is_turned, layout.partner(edge)))
}

test "every report on every tray is credited with just the pots that existed" {
  tray = each(six_trays).tray()
  for truth, originals in tray.assemblies {
    real = originals.pieces().map(pot => description(originals, pot))
    for submitted in tray.assemblies {
      var inquiry = Inquiry(tray, truth)
      verdict = inquiry.submit(submitted, [])
      pots = submitted.pieces()
      expect inquiry.credited_pots() == pots.filter(pot => real.has(description(submitted, pot)))
      expect (inquiry.credited_pots() == pots) == (verdict != :mistaken)
    }
  }
}

// Hands in a report with each set of the boxes ticked.
fn most_stars(inquiry: Inquiry, originals: Layout) -> Int {
  var citations: List<List<Test>> = [[]], most = 0
  for finding in inquiry.findings { citations += citations.map(tests => tests + [finding.test]) }
  for cited in citations {
    var attempt = inquiry
    _ = attempt.submit(originals, cited)
    most = max(most, attempt.stars())
  }

  most
}

test "the third star is said to be in reach just when some report earns it" (
  case: Case,
  truth: Pick,
  picks: List<(Pick, Method)>,
) {
  tray = case.tray()
  at = truth % tray.assemblies.size
  var inquiry = Inquiry(tray, at)
  tests = picks.map(((pick, method)) => Test { shard: pick % tray.shard_count(), method })

  // The plan comes last, so that most of the games are settled.
  for test in tests + tray.plan {
    _ = inquiry.run(test) catch _ { continue }
    expect inquiry.can_earn_third_star() == (most_stars(inquiry, tray.assemblies[at]) == 3)
  }
}
