import json
import ../rules/codes { CrateNumber }
import ../rules/lab { Test }
import ../rules/samples { FewNumber, junk, small }
import ./old_save { OldSave, Score, read_old_save }

test "a worse attempt keeps the best score" {
  var saves = Saves {}
  for stars in [Stars(1), Stars(3), Stars(2)] {
    last_seen = saves.game(:wreck)
    expect saves.keep(SavedGame { case: :wreck, seed: stars }, stars, last_seen)
  }

  expect saves.best(:wreck) == 3 and saves.best(:well) == 0
  expect saves.games.values() == [SavedGame { case: :wreck, seed: 2 }]
}

fn keep_crate(edit saves: Saves, number: CrateNumber, stars: Stars?) {
  case = Case.crate(small(number))
  game = SavedGame { case, seed: 0, cited: stars.map(_ => List<Test>()) }
  last_seen = saves.game(case)
  saves.visit(:at(case))
  expect saves.keep(game, stars else 0, last_seen)
}

fn with_two_stars_for_the_well() -> Saves {
  Saves { stars: Map.of([Case.well], it => (it, Stars(2))) }
}

// As the last of the earlier releases would have saved it.
fn as_old_save(saves: Saves) -> OldSave {
  OldSave {
    games: saves.visited.filter_map(case => saves.game(case)),
    scores: saves.stars.map((case, stars) => Score { case, stars }),
    crates: saves.crates,
    thrown_out: saves.thrown_out,
  }
}

fn with_damage(save: OldSave, part: Str) -> Saves {
  read = read_old_save(json.encode(save).replace(part, each(junk))) else panic("it's an object")
  expect read != save
  read.upgraded()
}

fn three_crates() -> Saves {
  var saves = with_two_stars_for_the_well()
  keep_crate(edit saves, 7, none)
  keep_crate(edit saves, 9, 0)
  keep_crate(edit saves, 8, none)
  for _ in 0..2 { keep_crate(edit saves, 7, 3) }
  saves
}

fn lines(saves: Saves) -> List<(Text, Stars?)> {
  saves.listed_crates().map(line => (line.code.text(), line.stars))
}

test "crates are listed by when they were first opened, and a wrong report finishes one" {
  saves = three_crates()
  expect lines(saves) == [("S-8", none), ("S-9", some(0)), ("S-7", some(3))]
  expect saves.total_stars() == 3 and saves.last_crate() == small(7)
  expect lines(Saves {}).is_empty() and Saves {}.last_crate() is none
}

test "a crate stays listed, with its stars, if its game or the list itself is damaged" {
  save = as_old_save(three_crates())
  read = with_damage(save, each(json.encode(save.games[2]), json.encode(save.crates)))
  expect read.total_stars() == 3
  expect lines(read).sorted_by(line => line.0)
    == [("S-7", some(3)), ("S-8", none), ("S-9", some(0))]
}

test "a crate that's thrown out stays out if another part of the save is damaged" {
  var saves = three_crates()
  saves.throw_out(small(7))
  save = as_old_save(saves)
  read = with_damage(save, each(json.encode(save.games[2]), json.encode(save.crates), `"well"`))
  expect read.total_stars() == 3 and read.last_crate() == small(8)
  expect lines(read).sorted_by(line => line.0) == [("S-8", none), ("S-9", some(0))]
}

test "a crate that's brought back heads the list, even if the list's order was lost" {
  var saves = OldSave { ..as_old_save(three_crates()), crates: [] }.upgraded()
  saves.throw_out(small(9))
  saves.bring_back(small(9))
  expect lines(saves) == [("S-9", some(0)), ("S-7", some(3)), ("S-8", none)]
}

type Errand = open_by_code(FewNumber) | finish(FewNumber, Stars) | throw_out(FewNumber)

test "the list and the total follow a plain model, whatever is opened, finished or thrown out" (
  errands: List<Errand>,
) {
  var saves = with_two_stars_for_the_well()
  var listed = List<FewNumber>(), visited = List<FewNumber>(), earned = Map<FewNumber, Stars>()
  for errand in errands {
    match errand {
      :open_by_code(number) => {
        saves.bring_back(small(number))
        keep_crate(edit saves, number, earned.get(number))
        if not listed.has(number) { listed.insert(0, number) }
        visited.insert(0, number)
      }
      :finish(number, stars) => {
        if not listed.has(number) or earned.has(number) { continue }
        keep_crate(edit saves, number, stars)
        earned[number] = stars
        visited.insert(0, number)
      }
      :throw_out(number) => {
        saves.throw_out(small(number))
        listed.retain(other => other != number)
      }
    }

    saves =
      read_old_save(json.encode(as_old_save(saves)))?.upgraded() else panic("it was just written")
    expect lines(saves) == listed.map(number => ("S-{number}", earned.get(number)))
    expect saves.total_stars() == earned.values().sum(stars => Int(stars))
    expect saves.last_crate()?.number == visited.first_where(number => listed.has(number))
    expect visited.all(number => saves.opened_crates().has(small(number)))
  }
}
