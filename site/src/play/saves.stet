// The save that the page works on, and the rules for changing it. It's never stored in this shape:
// entries.stet puts it together from what's in storage, and says what to write for a change.
import ../rules/catalog { Case }
import ../rules/codes { Code }
import ../rules/inquiry { Stars }
import ./location { Location }
import ./saved_game { SavedGame }

part proofs/listing

pub data Saves {
  location: Location = :at(:well),
  // In the order that the player last went to them, latest last.
  visited: List<Case> = [],
  games: Map<Case, SavedGame> = Map(),
  // The best that each tray or crate has earned.
  stars: Map<Case, Stars> = Map(),
  // In the order that they were first opened, or last brought back.
  crates: List<Code> = [],
  // These are only left off the list. Their games and stars stay, or they'd get a second try.
  thrown_out: Set<Code> = Set(),
}

// A line of the Storeroom's list. An unfinished crate's stars are none.
pub data ListedCrate { code: Code, stars: Stars? }

pub fn Saves.game(self, case: Case) -> SavedGame? { @games.get(case) }

pub fn Saves.best(self, case: Case) -> Stars { @stars.get(case) else 0 }

pub fn Saves.visit(edit self, location: Location) {
  claim identical(self, Saves { ..old self, location, visited: @visited })

  if location == @location { return }
  @location = location
  @visited.retain(case => case != location.last_case())
  @visited.push(location.last_case())
}

// `last_seen` is the tray's saved game as the caller last saw it. If another has been saved since,
// that one stays, and this returns false.
pub fn Saves.keep(edit self, game: SavedGame, stars: Stars, last_seen: SavedGame?) -> Bool {
  // No game is replaced by a tab that hasn't seen it, and nothing else is refused.
  claim result == (old @game(game.case) is none or old @game(game.case) == last_seen)
  claim result or identical(self, old self)

  // A tray keeps its best stars and its latest game, and the other trays keep theirs.
  claim if result {
    @best(game.case) == max(old @best(game.case), stars) and @game(game.case) == game
  }

  claim every other: Case {
    other == game.case or (@best(other) == old @best(other) and @game(other) == old @game(other))
  }

  // The Storeroom's list only grows, and at its newest end. Nothing that was thrown out comes back.
  claim @crates.starts_with(old @crates) and identical(@thrown_out, old @thrown_out)
  claim if result and game.case is :crate(code) { @crates.has(code) }

  if @game(game.case) is not none and @game(game.case) != last_seen { return false }
  @games[game.case] = game
  if game.case is :crate(code) and not @crates.has(code) { @crates.push(code) }
  if stars > @best(game.case) { @stars[game.case] = stars }
  true
}

// A crate has been opened if any part of the save still says so.
spec fn Saves.has_opened(self, code: Code) -> Bool {
  @crates.has(code) or @games.has(:crate(code)) or @stars.has(:crate(code))
}

spec fn Saves.is_listed(self, code: Code) -> Bool {
  @has_opened(code) and not @thrown_out.has(code)
}

// Oldest first, with those that have been thrown out.
pub fn Saves.opened_crates(self) -> Set<Code> {
  claim every code: Code { result.has(code) == @has_opened(code) }

  Set.of(@crates + crates_among(@games.keys() + @stars.keys()))
}

pub fn crates_among(cases: [Case]) -> List<Code> { cases.filter_map(case => case.code()) }

// Newest first.
fn Saves.listed_codes(self) -> List<Code> {
  claim every code: Code {
    result.count(it => it == code) == (if @is_listed(code) { 1 } else { 0 })
  }

  opened = @opened_crates().keys().reversed()
  prove every code: Code {
    opened.count(it => it == code) == (if @has_opened(code) { 1 } else { 0 })
  } by {
    each_comes_once(@opened_crates(), code)
  }

  prove every code: Code {
    leaving_out(opened, @thrown_out).count(it => it == code)
      == (if @is_listed(code) { 1 } else { 0 })
  } by {
    leaving_out_keeps_counts(opened, @thrown_out, code)
  }

  leaving_out(opened, @thrown_out)
}

fn leaving_out(codes: [Code], out: Set<Code>) -> List<Code> {
  codes.filter(code => not out.has(code))
}

pub fn Saves.listed_crates(self) -> List<ListedCrate> {
  claim result.map(line => line.code) == @listed_codes()

  // Each crate is listed once, with its own stars, unless it has been thrown out.
  claim every code: Code {
    result.count(line => line.code == code) == (if @is_listed(code) { 1 } else { 0 })
  }

  claim every line in result { (line.stars else 0) == @best(:crate(line.code)) }

  @listed_codes().map(code => {
    stars = @best(:crate(code))
    is_finished = stars > 0 or @game(:crate(code))?.cited is not none
    ListedCrate { code, stars: if is_finished { stars } else { none } }
  })
}

// Each crate counts once, whether or not it has been thrown out.
pub fn Saves.total_stars(self) -> Int {
  crates_among(@stars.keys()).sum(code => Int(@best(:crate(code))))
}

// The listed crate that the player was last in.
pub fn Saves.last_crate(self) -> Code? {
  claim if result is some(code) { @is_listed(code) }

  crates_among(@visited).last_where(code => @games.has(:crate(code)) and not @thrown_out.has(code))
}

pub fn Saves.is_thrown_out(self, case: Case) -> Bool {
  case is :crate(code) and @thrown_out.has(code)
}

// Where a player who was at this tray belongs now. It's none for the Storeroom's welcome.
pub fn Saves.refuge(self, case: Case) -> Case? {
  claim if result is some(refuge) { not @is_thrown_out(refuge) }
  claim if @is_thrown_out(case) {
    result?.code() == @listed_codes().first()
  } else {
    result == case
  }

  if not @is_thrown_out(case) { return case }
  Case.crate(try @listed_codes().first())
}

// Where the page opens.
pub fn Saves.resumed_location(self) -> Location {
  claim if result is :at(shown) { not @is_thrown_out(shown) }

  case = @refuge(@location.last_case()) else return :welcome(@location.last_case())
  if @location is :welcome(_) { :welcome(case) } else { :at(case) }
}

pub fn Saves.throw_out(edit self, code: Code) {
  // That crate leaves the list, and the others keep their order.
  claim @listed_codes() == (old @listed_codes()).filter(other => other != code)

  // No game or star is lost, and no crate can pass for a new one.
  claim identical(self, Saves { ..old self, thrown_out: @thrown_out })
  claim @total_stars() == old @total_stars()

  @thrown_out.add(code)
  proof if @opened_crates() returns opened {
    leaving_out_one_more(opened.keys().reversed(), old @thrown_out, @thrown_out, code)
  }
}

// Puts a crate that was thrown out at the head of the list, and does nothing to any other.
pub fn Saves.bring_back(edit self, code: Code) {
  claim if old @thrown_out.has(code) { @is_listed(code) } else { identical(self, old self) }
  tested claim if old @thrown_out.has(code) { @listed_codes().first() == code }

  claim every other: Code { other == code or @is_listed(other) == old @is_listed(other) }

  // Its spent hours stay spent, and its stars don't count again.
  claim identical(self, Saves { ..old self, crates: @crates, thrown_out: @thrown_out })
  claim @total_stars() == old @total_stars()

  if not @thrown_out.swap_remove(code) { return }
  @crates = @opened_crates().keys().filter(other => other != code) + [code]
}
