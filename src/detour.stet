// The game doesn't call this module. It's here to prove that what's rewound leaves no trace.
import ./app { App }
import ./climber { Move }
import ./game { Game }

// All that can happen to a game, short of starting another.
pub type Event = steer(Move) | advance | toggle_hourglass | look_along(Int) | rewind

// Starts just after a tick, lets any events happen, and then rewinds to that tick. This is none if
// the events finish the lap, rewind past that tick, or don't end ready to rewind to it.
pub fn game_after_detour(start: App, events: [Event]) -> Game? {
  proved require start.game.is_just_after_tick()

  // The whole game is as it was, down to the random numbers that later lamps are hung by.
  claim if result is some(game) { identical(game, start.game) }

  var later = copy start
  for event in events {
    invariant later.game.continues(start.game)

    match event {
      :steer(move) => if later.mode is not :looking(_) { later.steer(move) }
      :advance => later.advance()
      :toggle_hourglass => later.toggle_hourglass()
      :look_along(ticks) => later.look_along(ticks)
      :rewind => later.rewind()
    }

    if later.game.ghosts.size > start.game.ghosts.size { return none }
    if later.game.tick() < start.game.tick() { return none }
  }

  if later.rewind_target() != start.game.tick() { return none }
  later.rewind()
  later.game
}

test "a detour can come back, by way of another rewind, so the claim isn't an empty one" {
  away: List<Event> = [:steer(:right), :advance, :advance, :toggle_hourglass, :look_along(-1)]
  back: List<Event> = [:rewind, :steer(:jump), :advance, :toggle_hourglass, :look_along(-2)]
  expect game_after_detour(App.new(7), away + back)?.tick() == 0
  expect game_after_detour(App.new(7), away) is none
}
