// Plays the real game beside a slow model of the hourglass, which shares no code with app.stet.
import ./bot
import ./climber { Move }
import ./game { Game }
import ./player { Player, key_for }

table Button | bytes: Str | move: Move? | look: Int {
  left       | "a"        | :left       | -1
  right      | "d"        | :right      | 1
  down       | "s"        | :stop       | -20
  up         | "w"        | :jump       | 20
  space      | " "        | :jump       | 0
  z          | "z"        | none        | 0
  enter      | "\r"       | none        | 0
  r          | "r"        | none        | 0
}

fn button_for(move: Move) -> Button {
  Button.all.first_where(button => button.bytes == key_for(move)) else panic("it has no button")
}

// A slow model of the hourglass. It writes down the moves and the ticks, rewinds by crossing the
// latest ones out, and then plays the rest on a new game, which never looks or rewinds.
type Diary {
  seed: Int,
  keeps_seed: Bool,
  game: Game,
  // Each entry is a move, or none for a tick.
  entries: List<Move?> = [],
  // How many entries there were just after each tick of this lap.
  tick_ends: List<Size> = [0],
  shown: Int? = none,
  is_waiting: Bool = false,
  rest: Int = 0,
  rewinds: Int = 3,
  spent_this_lap: Int = 0,
}

fn Diary.new(seed: Int, keeps_seed: Bool) -> Diary {
  Diary { seed, keeps_seed, game: Game.new(seed) }
}

fn Diary.press(edit self, button: Button) {
  present = @tick_ends.size - 1
  if @shown is some(shown) {
    @shown = (shown + button.look).clamp(0, 400)
    if button is :z { (@shown, @is_waiting) = (none, present < 400) }
    if button is :enter and shown < present and @rewinds > 0 { @rewind(shown) }
  } else if button is :r and present == 400 {
    self = Diary.new(if @keeps_seed { @seed } else { @seed + 1 }, @keeps_seed)
  } else if @rest == 0 and button is :z {
    @shown = present
  } else if @rest == 0 and button.move is some(move) {
    @entries.push(move)
    @game.steer(move)
    @is_waiting = false
  }
}

fn Diary.rewind(edit self, tick: Size) {
  @entries.truncate(@tick_ends[tick])
  @tick_ends.truncate(tick + 1)
  (@shown, @is_waiting) = (none, true)
  @rewinds -= 1
  @spent_this_lap += 1
  @game = Game.new(@seed)
  for entry in @entries {
    if entry is some(move) { @game.steer(move) } else { @game.advance() }
  }
}

fn Diary.advance(edit self) {
  if @shown is not none or @is_waiting { return }
  @rest = max(@rest - 1, 0)
  was_climbing = @game.phase is :climbing
  @entries.push(none)
  @game.advance()
  if not was_climbing { return }
  @tick_ends.push(@entries.size)
  if @game.phase is :ready {
    if @spent_this_lap == 0 and @rewinds < 3 { @rewinds += 1 }
    (@tick_ends, @rest, @spent_this_lap) = ([@entries.size], 15, 0)
  }
}

// The real game and the model, side by side.
type Twins { player: Player, diary: Diary }

fn Twins.new(seed: Int, keeps_seed: Bool = false) -> Twins {
  Twins { player: Player.new((20, 4), seed, keeps_seed), diary: Diary.new(seed, keeps_seed) }
}

fn Twins.press(edit self, button: Button) {
  @player.press(button.bytes, 0)
  @diary.press(button)
  @compare()
}

fn Twins.wait(edit self, ticks: Size) {
  @player.play([], ticks)
  for _ in 0..ticks { @diary.advance() }
  @compare()
}

fn Twins.compare(self) {
  (real, model) = (@player.app.game, @diary.game)
  expect real.phase == model.phase and real.replay_tick == model.replay_tick
  expect real.climber == model.climber and real.history == model.history
  expect real.lamp == model.lamp and real.taken_at == model.taken_at
  expect real.ghosts == model.ghosts and real.trophies == model.trophies
  expect @player.app.rewinds == @diary.rewinds and @player.app.looked_at() == @diary.shown
}

// Keys that are pressed at random seldom finish a lap or rewind one, so some steps do that whole.
type Step = press(Button) | wait(u8) | rush(u8) | rewind(u8) | lose

fn Twins.take_step(edit self, step: Step) {
  match step {
    :press(button) => @press(button)
    :wait(ticks) => @wait(ticks % 32)
    :rush(turns) => for _ in 0..=turns % 32 {
      for move in bot.rush_by_way_of_lamp(@diary.game) { @press(button_for(move)) }
      @wait(8)
    }
    :rewind(back) => {
      @press(:z)
      for _ in 0..back / 4 % 8 { @press(:down) }
      for _ in 0..=back % 4 { @press(:left) }
      @press(:enter)
    }
    :lose => {
      @press(:left)
      @wait(410)
    }
  }
}

test "however you look and rewind, the game is one with just the moves that you kept" (
  seed: u8,
  keeps_seed: Bool,
  steps: List<Step>,
) {
  var twins = Twins.new(seed, keeps_seed)
  for step in steps { twins.take_step(step) }
}

test "with a kept seed, the same moves get the same lamps, whatever the games before them were" (
  seed: u8,
  games: [List<Step>; 2],
) {
  var twins = Twins.new(seed, keeps_seed: true)
  for steps in games {
    for step in steps.first_items(8) { twins.take_step(step) }
    if twins.diary.shown is not none { twins.press(:z) }
    for step in [Step.wait(15), :lose, :press(:r), :rush(31)] { twins.take_step(step) }
    expect not twins.player.app.game.ghosts.is_empty()
  }
}

test "the model agrees over several laps, with rewinds among ghosts and out of a procession" {
  var twins = Twins.new(7)
  for laps in 1..=2 {
    for step in [Step.wait(15), :rush(8), :rewind(5)] { twins.take_step(step) }
    for _ in 0..50 {
      if twins.diary.game.ghosts.size < laps { twins.take_step(:rush(0)) }
    }

    expect twins.diary.game.ghosts.size == laps and twins.diary.rewinds == 3 - laps
  }

  for step in [Step.wait(15), :rush(5), :lose, :rewind(31), :lose] { twins.take_step(step) }
  expect twins.diary.game.phase is :over and twins.diary.rewinds == 0
}
