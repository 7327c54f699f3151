// A player for tests, which searches for a way to finish the current lap. Like a person, it presses
// keys only five times a second.
import ./climber { Climber, Move }
import ./game { Game, lap_ticks }

pub const ticks_per_turn = 4

const turns: List<List<Move>> = [
  [:stop],
  [:left],
  [:right],
  [:stop, :jump],
  [:left, :jump],
  [:right, :jump],
]

type Attempt { climber: Climber, has_lamp: Bool = false, turns: List<u8> = [] }

// The moves to make on each turn, or none if it finds no way.
pub fn plan_lap(game: Game) -> List<List<Move>>? {
  var attempts: List<Attempt> = [Attempt { climber: game.climber }]
  for first_tick in 0..lap_ticks by ticks_per_turn {
    crowds = List.filled_by(ticks_per_turn, later => {
      game.ghosts.map(ghost => ghost.motion_after(first_tick + later))
    })

    // It keeps one attempt for each rough place, on the way up and on the way down.
    var places = Set<(Int, Int, Bool, Bool)>(), kept = List<Attempt>()
    for attempt in attempts {
      for choice, moves in turns {
        var climber = attempt.climber, has_lamp = attempt.has_lamp, is_rising = false
        for move in moves { climber.steer(move) }
        for crowd in crowds {
          y = climber.spot.y
          climber.advance(crowd)
          is_rising = climber.spot.y > y
          has_lamp = has_lamp or game.lamp.is_touched_from(climber.spot)
          if has_lamp and climber.spot.is_at_door() {
            return (attempt.turns + [u8(choice)]).map(turn => turns[turn])
          }
        }

        place = (climber.spot.x / 16, climber.spot.y / 8, is_rising, has_lamp)
        if not places.has(place) {
          places.add(place)
          kept.push(Attempt { climber, has_lamp, turns: attempt.turns + [u8(choice)] })
        }
      }
    }

    attempts = kept
  }

  none
}

// Finishes the current lap, or returns false if it finds no way.
pub fn play_lap(edit game: Game) -> Bool {
  plan = plan_lap(game) else return false
  for moves in plan {
    for move in moves { game.steer(move) }
    for _ in 0..ticks_per_turn { game.advance() }
  }

  true
}
