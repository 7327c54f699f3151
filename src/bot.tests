// Plays games for tests. The bot searches for a way to finish the current lap, and like a person,
// it presses keys only five times a second.
import ./climber { Climber, Move }
import ./game { Game }
import ./timer { lap_ticks }

const ticks_per_turn = 4

const turns: List<List<Move>> = [
  [:stop],
  [:left],
  [:right],
  [:stop, :jump],
  [:left, :jump],
  [:right, :jump],
]

type Attempt { climber: Climber, has_lamp: Bool = false, turns: List<u8> = [] }

// The moves to make before each tick, up to the one that finishes the lap, or none if it finds no
// way.
pub fn find_plan(game: Game) -> List<List<Move>>? {
  var attempts: List<Attempt> = [Attempt { climber: game.climber }]
  for first_tick in 0..lap_ticks by ticks_per_turn {
    crowds = List.filled_by(ticks_per_turn, later => {
      game.ghosts.map(ghost => ghost.motion_after(first_tick + later))
    })

    // It keeps one attempt for each rough place, on the way up and on the way down.
    var places = Set<(Int, Int, Bool, Bool)>(), kept = List<Attempt>()
    for attempt in attempts {
      for choice, moves in turns {
        var climber = attempt.climber, has_lamp = attempt.has_lamp, is_rising = false
        for move in moves { climber.steer(move) }
        for later, crowd in crowds {
          y = climber.spot.y
          climber.advance(crowd)
          is_rising = climber.spot.y > y
          has_lamp = has_lamp or game.lamp.is_touched_from(climber.spot)
          if has_lamp and climber.spot.is_at_door() {
            return tick_by_tick(attempt.turns + [u8(choice)], first_tick + later + 1)
          }
        }

        place = (climber.spot.x / 16, climber.spot.y / 8, is_rising, has_lamp)
        if not places.has(place) {
          places.add(place)
          kept.push(Attempt { climber, has_lamp, turns: attempt.turns + [u8(choice)] })
        }
      }
    }

    attempts = kept
  }

  none
}

fn tick_by_tick(choices: [u8], ticks: Size) -> List<List<Move>> {
  List.filled_by(ticks, tick => {
    if tick % ticks_per_turn == 0 { turns[choices[tick / ticks_per_turn]] } else { [] }
  })
}

pub fn plan_lap(game: Game) -> List<List<Move>> {
  find_plan(game) else panic("the bot can't win lap {game.ghosts.size + 1}")
}

// Makes the moves, and then lets some ticks pass.
pub fn play(edit game: Game, moves: [Move], ticks: Size = 1) {
  for move in moves { game.steer(move) }
  for _ in 0..ticks { game.advance() }
}

pub fn win_laps(edit game: Game, laps: Size) {
  before = game.ghosts.size
  for _ in 0..laps {
    for moves in plan_lap(game) { play(edit game, moves) }
  }

  expect game.ghosts.size == before + laps
}

pub fn game_after(laps: Size, seed: Int = 1) -> Game {
  var game = Game.new(seed)
  win_laps(edit game, laps)
  game
}

// Stands still until the timer wins.
pub fn lose_lap(edit game: Game) {
  game.steer(:stop)
  while game.phase is :climbing { game.advance() }
}

// To rush is to run with the jump key held down, which needs no plan and wins a lap with a low
// lamp. These are one tick's moves, toward the lamp, or toward the door once it's taken.
pub fn rush_by_way_of_lamp(game: Game) -> List<Move> {
  is_past_lamp = game.taken_at is none and game.climber.spot.x > game.lamp.spot.x
  [if is_past_lamp { :left } else { :right }, :jump]
}

// Waits, and then rushes until the lap ends, one way or the other.
pub fn rush_to_top(edit game: Game, waiting_ticks: Size = 0) {
  play(edit game, [:stop], waiting_ticks)
  while game.phase is :climbing { play(edit game, rush_by_way_of_lamp(game)) }
}
