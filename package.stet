stet 56 sha384:658c0ceddce032c2ec93ad0d6c2df790ca35b82e3f3ce2910de0543e517042ed50e513aa28f6096ac7d51be6bb79e9c1

// The sites that the page may load from or send to. It checks each address against this as it runs (stet doc NEEDS, Pages).
limits site
  may connect to self

  // A move that's tried on a copy of the game would tell a view the answer. So the page's moves are
  // made only by the session, which saves each one, and only the session can reach that save.
  only site/src/session, site/src/rules/ may use site/src/rules/game.Game.name_top_row
  only site/src/session, site/src/rules/ may use site/src/rules/game.Game.give_up
  only site/src/session, site/src/rules/ may use site/src/rules/till.stet, site/src/rules/hints.ask
  only site/src/saving/game_save, site/src/rules/ may use site/src/rules/saved.SavedGame.resume
  only site/src/session may use site/src/saving/game_save.stet

ui site/
