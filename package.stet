stet 56 sha384:658c0ceddce032c2ec93ad0d6c2df790ca35b82e3f3ce2910de0543e517042ed50e513aa28f6096ac7d51be6bb79e9c1

// The sites that the page may load from or send to. It checks each address against this as it runs (stet doc NEEDS, Pages).
limits site
  may connect to self

  // Only the painters draw, and they can't read the game. Their Sight of it hides the steps.
  only site/src/paint/ may use Canvas
  only site/src/app, site/src/arrow, site/src/header, site/src/hints, site/src/menus, site/src/results, site/src/stage may use site/src/session.stet

  // Nor can anything find the steps by building the tower again. The session gets it inside a game.
  only site/src/rules/game may use site/src/rules/builder.build
  only site/src/session may use site/src/rules/game.Game.in_tower

ui site/
