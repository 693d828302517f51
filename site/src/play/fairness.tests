// Before the report is in, only the results may say anything about the originals.
import test_tabs { BrowserTab }
import ../art/geometry { Point, point }
import ../art/outlines { radius_at }
import ../helpers { is_turned, open_old_save, open_seed, spot, truth_of }
import ../rules/catalog { Case, six_trays }
import ../rules/codes { Code, CrateSize }
import ../rules/inquiry { Inquiry }
import ../rules/lab { Method, Test }
import ./bench { Bench, Felt, FeltSize, dealt_layout }
import ./game { Game }
import ./guidance { guidance }

data Deal { game: Game, bench: Bench, truth: Size }

fn deals(case: Case, size: FeltSize = :wide) -> List<Deal> {
  felt = Felt(size, case.courses())
  List.filled_by(1000, seed => {
    game = Game(case, seed)
    Deal { bench: felt.scatter(case.courses(), game.order, game.seed), truth: truth_of(game), game }
  })
}

// Letter 0 is A.
fn Deal.is_dot_down(self, letter: Size) -> Bool {
  @bench.layout.places[@game.order[letter]].is_turned
}

test "the Well is the jar about half of the time, whichever way up any letter starts" {
  all = deals(:well)
  for letter in 0..8 {
    for is_down in [true, false] {
      alike = all.filter(deal => deal.is_dot_down(letter) == is_down)
      expect 40 <= 100 * alike.count(deal => deal.truth == 0) / alike.size < 60
    }
  }
}

test "any of the Kiln's twelve can be the originals, whichever way up A starts" {
  all = deals(:kiln)
  for is_down in [true, false] {
    alike = all.filter(deal => deal.is_dot_down(0) == is_down)
    expect Set.of(alike.map(deal => deal.truth)).size == 12
  }
}

// The assemblies that the colleague has left to offer, in order.
fn suggestions(take game: Game) -> List<Size> {
  while game.suggestion() is some(layout) { game.note(layout) }
  game.found
}

// What a player could notice about a deal without paying for a test. `usual` has the average place
// of each letter.
fn Deal.clues(self, usual: [Point]) -> List<Text> {
  var clues: List<Text> = [
    "the tray was dealt",
    "the colleague offers {suggestions(@game).map(assembly => "{assembly}").join(" ")}",
    "{@bench.layout.places.count(place => place.is_turned)} shards are upside down",
  ]

  for at, shard in @game.order {
    letter = @game.letter(shard)
    drift = @bench.spots[shard].minus(usual[at])
    clues.push("shard {shard} is {letter}")
    for name in [letter, "shard {shard}"] {
      clues.push("{name} is dot {if @is_dot_down(at) { "down" } else { "up" }}")
      clues.push("{name} lies to the {if drift.x < 0.0 { "left" } else { "right" }}")
      clues.push("{name} lies {if drift.y < 0.0 { "high" } else { "low" }}")
    }
  }

  clues
}

// The clues among whose deals some assembly is the truth more than six standard deviations too
// often or too seldom. Chance alone does that to about one clue in a million.
fn giveaways(all: [Deal]) -> List<Text> {
  usual = List.filled_by(all[0].game.order.size, at => {
    spots = all.map(deal => deal.bench.spots[deal.game.order[at]])
    point(spots.sum(one => one.x), spots.sum(one => one.y)).times(1.0 / F64(all.size))
  })

  rivals = all[0].game.assemblies().size
  var tallies = Map<Text, List<Int>>()
  for deal in all {
    for clue in deal.clues(usual) {
      tallies.get_or_insert(clue, List.filled(rivals, 0))[deal.truth] += 1
    }
  }

  tallies.keys().filter(clue => is_lopsided(tallies[clue]))
}

fn is_lopsided(counts: [Int]) -> Bool {
  fair = F64(counts.sum()) / F64(counts.size)
  deviation = (fair * (1.0 - 1.0 / F64(counts.size))).sqrt()
  counts.any(count => (F64(count) - fair).abs() > 6.0 * deviation)
}

test "every assembly is equally likely, whatever can be seen of a new deal" {
  set_time_limit(120s)
  expect giveaways(deals(each(six_trays), each(FeltSize.all))) == []
}

// The tests above read the bench, and this one shows that the page draws that same bench.
test "a deal is drawn as it was scattered, after Scatter, a reload and on a phone" with test_tabs {
  game = Game(:well, each(2, 3))
  tab = if each(true, false) {
    open_seed(:well, game.seed)
  } else {
    open_old_save(`{"games":[{"case":"well","seed":SEED}]}`.replace("SEED", "{game.seed}"))
  }

  tab.set_reduced_motion(true)
  expect_scattered(tab, game, :wide)
  tab.click("Ask a colleague for one")
  tab.click("Scatter")
  expect_scattered(tab, game, :wide)
  tab.reload()
  expect_scattered(tab, game, :wide)
  tab.resize(360, 740)
  expect_scattered(tab, game, :tall)
  tab.click("Ask a colleague for one")
  tab.click("Scatter")
  expect_scattered(tab, game, :tall)
}

fn expect_scattered(tab: BrowserTab, game: Game, size: FeltSize) {
  bench = Felt(size, game.case.courses()).scatter(game.case.courses(), game.order, game.seed)
  for shard in game.order {
    (x, y) = spot(tab, shard, size)
    expect point(x, y).minus(bench.spots[shard]).length() < 1.0
    expect is_turned(tab, shard) == bench.layout.places[shard].is_turned
  }
}

test "originals that give the same results get the same suggestions, refusals and guidance" {
  dealt = Game(each(six_trays), 1)
  tray = dealt.inquiry.tray
  tests = dealt.order.flat_map(shard => Method.all.map(method => Test { shard, method }))
  var games =
    List.filled_by(tray.assemblies.size, truth => Game { ..dealt, inquiry: Inquiry(tray, truth) })
  for next in tray.plan {
    said = games.map(
      game => (
        suggestions(game),
        tests.map(test => game.inquiry.refusal(test)),
        tray.assemblies.map(layout => guidance(Game { ..game, found: suggestions(game) }, layout)),
      )
    )

    for at, game in games {
      twin = games.find_where(other => other.inquiry.findings == game.inquiry.findings)
      expect said[at] == said[twin else panic("a game has its own results")]
    }

    for edit game in games {
      if game.inquiry.refusal(next) is none { _ = game.inquiry.run(next) }
    }
  }
}

// What could be noticed about a crate's code, shapes and paint, or known from a crate like it.
fn Deal.crate_clues(self, code: Code) -> List<Text> {
  other_size = CrateSize.all[(Int(code.size) + 1) % CrateSize.all.size]
  var clues: List<Text> = [
    "the crate was opened",
    "its number ends in {code.number % 10}",
    "the next size's truth is {truth_of(Game(:crate(Code { ..code, size: other_size }), 0))}",
    "its pattern has {@game.inquiry.tray.par()} hours and {@game.order.size} shards",
  ]

  for at, course in @game.inquiry.tray.courses() {
    clues += [
      "course {at} has {course.motif.name}",
      "course {at} is about {course.height / 8 * 8} high",
      "course {at} swells by about {course.swell / 4 * 4}",
      "course {at} is about {(radius_at(course, 0.0) / 16.0).floor()} wide",
      "course {at} has a tongue at its dot: {course.dotted is :tongue(_)}",
      "course {at} has the letter {@game.letter(2 * at)}",
      "course {at} starts dot down: {@bench.layout.places[2 * at].is_turned}",
    ]
  }

  clues
}

test "a crate's assemblies are equally likely, whatever its code, shapes and paint" {
  set_time_limit(120s)
  size = each(CrateSize.all)
  var tallies = Map<Text, List<Int>>()
  for number in 1..=2000 {
    code = Code { size, number }
    game = Game(:crate(code), 0)
    rivals = game.assemblies().size
    layout = dealt_layout(game.inquiry.tray.courses(), game.order, game.seed)
    deal = Deal { bench: Bench { layout, spots: [] }, truth: truth_of(game), game }
    for clue in deal.crate_clues(code) {
      tallies.get_or_insert("of {rivals}, {clue}", List.filled(rivals, 0))[deal.truth] += 1
    }
  }

  // A clue that's seen only a few times can't be judged.
  common = tallies.keys().filter(clue => tallies[clue].sum() >= 5 * tallies[clue].size)
  expect common.size > 100 and common.filter(clue => is_lopsided(tallies[clue])) == []
}
