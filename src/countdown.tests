// The countdown, as a player reads it in the advice on the second line: first what it says, and
// then how it's shortened to fit.
import ./bot
import ./player { KeyPress, Player, down_key, up_key }

const too_late = "Ghost 1 won't be under the lamp again in time."

test "the countdown counts down to the moment when its ghost is under the lamp" {
  var player = Player.new()
  player.win_laps(1)
  :head(0, tick) = player.app.game.lamp.perch else panic("there's only one ghost")
  player.press("s", tick - 2)
  expect player.screen().contains("Ghost 1 will be under the lamp in  0.1s.")
  player.press("", 2)
  expect player.screen().contains("Ghost 1 will be under the lamp in  0.0s.")
  expect player.app.game.ghosts[0].at(player.app.game.tick()).x == player.app.game.lamp.spot.x
}

test "the countdown names the ghost that the lamp was hung for" {
  var player = Player.new(), named = Set<Size>()
  for _ in 0..6 {
    player.win_laps(1)
    :head(index, _) = player.app.game.lamp.perch else panic("only the first lamp is over a step")
    expect player.screen().contains("Ghost {index + 1} will be under the lamp")
    named.add(index)
  }

  expect named.size > 1
}

test "the countdown stays at zero while its ghost stands under the lamp" {
  var player = Player.new()
  player.rush_to(120)
  player.press("s", 160)
  player.rush_until_lap_ends()
  player.rest()
  player.press("s", each(60, 140))
  expect player.app.game.ghosts[0].at(player.app.game.tick()) == Spot { x: 120, y: 16 }
  expect player.app.game.lamp.spot == Spot { x: 120, y: 80 }
  expect player.screen().contains("Ghost 1 will be under the lamp in  0.0s.")
}

test "the countdown doesn't promise a ghost that the timer will beat" {
  var player = Player.new()
  player.press("s", 200)
  player.rush_until_lap_ends()
  player.rest()
  player.press("s", 360)
  expect player.line(1) == too_late
}

// Looks ahead to each of these ticks before the lap's first move, and then stands still through
// them.
fn Player.expect_countdowns(edit self, countdowns: [(Size, Str)]) {
  for (tick, countdown) in countdowns {
    @look_ahead(tick)
    expect @line(1).ends_with("s ahead  {countdown}")
    @press("z", 0)
  }

  for (tick, countdown) in countdowns {
    @press(down_key, tick - @app.game.tick())
    expect @line(1) == countdown
  }
}

test "the countdown leaves out a ghost that comes round too late for a run to the door" {
  var player = Player.on_lap_two()
  expect player.app.game.lamp.spot.x == 212
  expect [53, 194, 335].all(tick => player.app.game.ghosts[0].at(tick).x == 212)
  player.expect_countdowns([
    (54, "Ghost 1 will be under the lamp in  7.0s."),
    (194, "Ghost 1 will be under the lamp in  0.0s."),
    (195, too_late),
    (200, too_late),
    (335, too_late),
    (399, too_late),
  ])
}

test "a ghost that stands under the lamp counts only while a run would still reach the door" {
  var player = Player.new(seed: 7)
  player.finish_hopping_lap(pauses: [(20, 5)])
  player.rest()
  expect player.app.game.lamp.spot.x == 160
  expect [281, 381].all(tick => player.app.game.ghosts[0].at(tick).x == 160)
  player.expect_countdowns([
    (281, "Ghost 1 will be under the lamp in  0.0s."),
    (302, "Ghost 1 will be under the lamp in  0.0s."),
    (303, too_late),
    (381, too_late),
  ])
}

// Lap 1 stands under its lamp for nine seconds, and lap 2 jumps on the spot on its head. Lap 2's
// lamp is over another step, so lap 3's can come back here.
fn Player.jump_on_a_ghost(edit self) {
  x = @app.game.lamp.spot.x
  head = Spot { x, y: stair.floor_under(x) + 32 }
  @rush_to(x)
  @press("s", 180)
  @rush_until_lap_ends()
  @rest()
  @press("s", 20)
  while @app.game.climber.spot != head and @app.game.phase is :climbing {
    @press(if @app.game.climber.spot.x < x { "d " } else { "s" }, 1)
  }

  for _ in 0..5 { @press("s ", 20) }
  while @app.game.phase is :climbing { @type_moves(bot.rush_by_way_of_lamp(@app.game)) }
  expect @app.game.ghosts.size == 2
}

test "a ghost that jumps past the lamp isn't under it while its head is over the lamp's foot" {
  var player = Player.new((60, 4), seed: each(1..=24))
  player.jump_on_a_ghost()
  player.rest()
  game = copy player.app.game
  lamp = copy game.lamp.spot
  :head(index, tick) = game.lamp.perch else panic("only the first lamp is over a step")
  expect game.lamp.height() == 11 * 8 and game.ghosts[index].at(tick).y + 32 <= lamp.y

  var ticks_over = 0
  player.play([:stop], 0)
  while player.app.game.phase is :climbing {
    ghost = player.app.game.ghosts[1].at(player.app.game.tick())
    if ghost.x == lamp.x and ghost.y + 32 > lamp.y {
      expect not player.screen().lines()[1].contains(" 0.0s")
      ticks_over += 1
    }

    player.play([])
  }

  expect ticks_over > 0
}

// Stands still for a whole lap, and then sets each tick's countdown beside what really came next,
// in time for a run to the door.
fn Player.check_countdowns(edit self) {
  :head(index, _) = @app.game.lamp.perch else panic("only the first lamp is over a step")
  lamp = copy @app.game.lamp.spot
  var countdowns = List<Text>(), sightings = List<Bool>()
  @play([:stop], 0)
  while @app.game.phase is :climbing and @app.game.taken_at is none {
    ghost = @app.game.ghosts[index].at(@app.game.tick())
    can_reach_door = lamp.x + 4 * (400 - @app.game.tick()) >= 552
    sightings.push(ghost.x == lamp.x and 0 <= lamp.y - ghost.y - 32 <= 45 and can_reach_door)
    countdowns.push(@line(1))
    @play([])
  }

  expect countdowns.size == 400
  for tick, countdown in countdowns {
    expect countdown
      == if sightings[tick..].find(true) is some(ticks) {
        tenths = (ticks + 1) / 2
        wait = "{tenths / 10}.{tenths % 10}s"
        "Ghost {index + 1} will be under the lamp in {wait.pad_start(5)}."
      } else {
        "Ghost {index + 1} won't be under the lamp again in time."
      }
  }
}

test "the countdown says when its ghost is next under the lamp, however that lap dawdled" (
  place: u8,
  dawdles: List<(KeyPress, u8)>,
) {
  var player = Player.new((60, 4))
  player.rush_to(Int(place) * 2)
  player.press("s", 0)
  for (key, ticks) in dawdles.first_items(6) { player.press(key.bytes, ticks % 32) }
  player.rush_until_lap_ends()
  player.rest()
  player.check_countdowns()
}

test "the countdown is right about a lamp that only a jumping ghost gets near" {
  var player = Player.new((60, 4))
  player.win_laps(each(3, 6))
  player.check_countdowns()
}

test "a countdown that doesn't fit has a short form, which keeps its time" {
  var player = Player.on_lap_two()
  expect player.advice_at(40) == "Ghost 1 will be under the lamp in  2.7s."
  for columns in [39, 36, 17] { expect player.advice_at(columns) == "Ghost 1 in  2.7s." }
  expect player.advice_at(14) == "Ghost 1 in …"

  player.press("z" + up_key, 0)
  expect player.advice_at(53) == "1.00s ahead  Ghost 1 will be under the lamp in  1.7s."
  for columns in [52, 50, 30] {
    expect player.advice_at(columns) == "1.00s ahead  Ghost 1 in  1.7s."
  }

  player.press(up_key.repeat(9), 0)
  expect player.advice_at(36) == "10.00s ahead  Ghost 1 is too late."
}

test "ghost 10 isn't called 0 while lap 11 waits, nor 1 in advice that's cut short" {
  var player = Player.new()
  player.win_laps(10)
  expect player.screen().contains("Ghost 10 will") and not player.screen().contains("▾0")

  for columns in 0..=12 {
    advice = player.advice_at(columns)
    expect advice.contains("1") == (columns > 8) and advice.contains("10") == (columns > 8)
  }
}

test "the time at the start of short advice doesn't cut ghost 10 to 1" {
  var player = Player.new()
  player.win_laps(10)
  (keys, lead) = each(("z", "Now  "), ("zd", "0.05s ahead  "))
  player.press(keys, 0)
  for columns in 1..=30 {
    (advice, fits) = (player.advice_at(columns), columns > lead.size + 8)
    expect advice.contains("1") == fits and advice.contains("Ghost 10") == fits
  }
}

// Sets the countdown on a screen of each width beside the one on a wide screen.
fn Player.check_every_width(self) {
  whole = @advice_at(80)
  (lead, some(rest)) = whole.cut_text("Ghost ") else panic("there's no countdown")
  number = rest.cut(' ').0
  time = rest.cut_text("lamp in ").1?.trim_suffix(".")
  short = "{lead}Ghost {number} "
    + if time is some(padded) { "in {padded}." } else { "is too late." }

  for columns in 1..=70 {
    line = @advice_at(columns)
    if whole.size <= columns {
      expect line == whole
    } else if short.size <= columns {
      expect line == short
    } else {
      // It's cut short, and has no digit that isn't part of a whole number or a whole time.
      kept = line.strip_suffix("…") else panic("it isn't marked as cut short: {line}")
      expect short.starts_with(kept) and kept.size >= min(columns - 1, lead.size)
      figures = kept.trim_prefix(lead.first_bytes(kept.size)).words().filter(w => w[0].is_digit())
      expect figures.all(word => word == number or word == time?.trim())
      expect figures.has(number) == (columns > "{lead}Ghost {number}".size)
    }
  }
}

test "at any width the countdown says as much as fits, and shows no part of a number or a time" {
  var player = Player.new()
  laps = each(1, 10)
  if laps == 1 {
    // This ghost is slow, so its countdown begins at over ten seconds.
    player.press("s", 220)
    player.rush_until_lap_ends()
    expect not player.advice_at(80).contains("in  ")
  } else {
    player.win_laps(laps)
  }

  player.rest()
  expect player.advice_at(80).starts_with("Ghost {laps} will")
  player.check_every_width()
  player.press("s", 20)
  player.check_every_width()
  player.press("zs", 0)
  for _ in 0..=20 {
    player.check_every_width()
    player.press("w", 0)
  }

  expect player.advice_at(80).contains("won't")
  player.press("zs", 379)
  player.check_every_width()
}
