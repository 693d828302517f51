// What the page asks of a game doesn't depend on its originals, or on the seed that chose them.
part of game

pub spec fn Game.looks_like(self, other: Game) -> Bool {
  @inquiry.looks_like(other.inquiry)
    and identical(self, Game { ..other, seed: @seed, inquiry: @inquiry })
}

pub proof fn advice_ignores_the_originals(
  one: Game,
  other: Game,
  layout: Layout,
  edge: Edge,
  neighbor: Neighbor,
  test: Test,
) {
  require one.looks_like(other)
  claim one.suggestion() == other.suggestion()
  claim one.will_colleague_help() == other.will_colleague_help()
  claim one.number_of(layout) == other.number_of(layout)
  claim one.objection(layout) == other.objection(layout)
  claim one.candidates(edge) == other.candidates(edge)
  claim one.status(edge, neighbor) == other.status(edge, neighbor)
  claim identical(one.forecast(test), other.forecast(test))
}
