stet 56 sha384:658c0ceddce032c2ec93ad0d6c2df790ca35b82e3f3ce2910de0543e517042ed50e513aa28f6096ac7d51be6bb79e9c1

// The sites that the page may load from or send to. It checks each address against this as it runs (stet doc NEEDS, Pages).
limits site
  may connect to self
  // A view that built a game of its own from the seed could play it out, and find the triggers.
  only site/src/play may use site/src/rules/sitting.stet
  // Anything that's added there could replace the game in progress, so the page gets just these.
  only site/src/rules/sitting may use site/src/rules/sitting.stet except site/src/rules/sitting.Sitting.new, site/src/rules/sitting.Sitting.swap_rival, site/src/rules/sitting.Sitting.make, site/src/rules/sitting.Sitting.start_over, site/src/rules/sitting.restore
  only site/src/play may use site/src/kept_game.stet
  // Anything else that's asked of a game could give a hand away, so it has to go through the scene.
  // A move has to go through the sitting, which writes it down.
  only site/src/rules/ may use site/src/rules/game.stet except site/src/rules/game.Game.rival_plan, site/src/rules/game.Rivals.at

ui site/
