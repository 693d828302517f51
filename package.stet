stet 56 sha384:658c0ceddce032c2ec93ad0d6c2df790ca35b82e3f3ce2910de0543e517042ed50e513aa28f6096ac7d51be6bb79e9c1

// The sites that the page may load from or send to. It checks each address against this as it runs (stet doc NEEDS, Pages).
limits site
  may connect to self
  // A deal's generators are all made in one place, so that none repeats the one that chose the truth.
  only site/src/rules/draws, site/src/art/ may use random.new, random.stream
  // A test or a report that was tried on a copy of the game would give the originals away for free.
  only site/src/play/session, site/src/play/saved_game may use site/src/rules/inquiry.Inquiry.run, site/src/rules/inquiry.Inquiry.submit
  // So would restoring a made-up save, dealing the game again, or comparing it with a made-up one.
  only site/src/play/session may use site/src/play/saved_game.SavedGame.restore
  only site/src/play/saved_game may use site/src/play/game.Game.new
  only site/src/play/game may use site/src/rules/inquiry.Inquiry.new
  only site/src/play/game, site/src/play/bench, site/src/rules/crates may use site/src/rules/draws.Draw.generator
  // The page gets its layouts from the moves and the search, which are proved to leave them tidy.
  only site/src/rules/moves, site/src/rules/search may use site/src/rules/layout.Layout.checked
  // Anything else that wrote to storage could erase what another tab is saving.
  only site/src/play/vault may use Storage.set

ui site/
