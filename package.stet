stet 55 sha384:26ddffcae810c9e652173bd82c143449b901fbec22662ef3d37be99e9c436ea6b13803723d2f2c6d0cbd96cded67af8a

// All that this program may access. If its code needs more, stet check says what to add.
limits src/main.stet
  may run nothing

  // The screen knows the workshop's number. With these it could build the workshop again, or open a
  // copy of the game, and so learn what the player hasn't seen.
  only src/workshop may use src/filing.invent
  only src/game may use src/workshop.stet
  only src/scene may use src/game.Game.new, src/game.Game.open, src/game.Game.move_on
  only src/app may use src/scene.Scene.new, src/history.stet
  only src/app, src/history may use src/scene.after_opening, src/scene.after_moving_on
  only src/main may use src/app.App.new

  // Only the player's keys change a game or a mark.
  only src/history may use src/scene.Scene.act
  only src/keyboard may use src/app.App.press, src/app.App.start_again
  only src/view may use src/keyboard.stet
