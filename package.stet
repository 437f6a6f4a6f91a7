stet 56 sha384:658c0ceddce032c2ec93ad0d6c2df790ca35b82e3f3ce2910de0543e517042ed50e513aa28f6096ac7d51be6bb79e9c1

// The sites that the page may load from or send to. It checks each address against this as it runs (stet doc NEEDS, Pages).
limits site
  may connect to self
  // Game's laws bind its methods, but wouldn't bind a plain function beside them. So other modules
  // may use only these, and whatever is added here has to be a method if it changes a Game.
  only site/src/rules/game may use site/src/rules/game.stet except site/src/rules/game.Game.new, site/src/rules/game.Game.send, site/src/rules/game.Game.stop, site/src/rules/game.Game.advance, site/src/rules/game.Game.is_over, site/src/rules/game.Game.is_busy, site/src/rules/game.Game.is_raining

ui site/
