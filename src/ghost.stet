// The replay of one lap. Nothing can change a ghost once it's made.
import ./stair { Spot }

pub type Ghost { pub readonly path: List<Spot> } where not path.is_empty()

// Where a ghost was before a tick, and where it is after it.
pub data Motion { from: Spot, to: Spot }

// `path` has the climber's spot on each tick of the lap, from tick 0.
pub fn Ghost.new(take path: List<Spot>) -> Ghost {
  require not path.is_empty()
  claim result.path == old path

  Ghost { path }
}

// The stair is endless for a ghost too, so after the end of its lap it begins again.
pub fn Ghost.at(self, tick: Size) -> Spot {
  claim result == @path[tick % @path.size]

  @path[tick % @path.size]
}

// A ghost that goes round doesn't travel from the door to the first step. It appears there, so on
// that tick it's as solid as one that was standing there already.
pub fn Ghost.motion_after(self, tick: Size) -> Motion {
  claim result.to == @path[(tick + 1) % @path.size]
  claim result.from == @path[max((tick + 1) % @path.size - 1, 0)]

  to = @at(tick + 1)
  is_going_round = (tick + 1) % @path.size == 0
  Motion { from: if is_going_round { to } else { @at(tick) }, to }
}

test "a ghost goes round and round" {
  ghost = Ghost.new([Spot { x: 0, y: 0 }, Spot { x: 4, y: 9 }, Spot { x: 8, y: 17 }])
  expect List.filled_by(7, tick => ghost.at(tick).x) == [0, 4, 8, 0, 4, 8, 0]
}
