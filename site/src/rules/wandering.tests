// Plays the real halls at random. Random keys alone would seldom get past a gate or pick anybody
// up, so each run follows its hall's route for a while first.
import sim
import ./game { Game }
import ./pieces { Piece, Pupil }
import ./pressing { GamePress, press_in_game, tick_by_tick }
import ./room { Area, tile }
import ./route
import ./school { Lesson }

fn partway_through(lesson: Lesson) -> Game {
  var game = Game(lesson.hall()), steps = lesson.route()
  steps.truncate(Sim.below(steps.size + 1))
  while not steps.is_empty() { _ = route.follow(edit steps, edit game) }
  game
}

// These were read off the plans by eye.
table contents(lesson: Lesson) -> Str {
  :form_room   => "Ada Bo Cleo apple"
  :music_room  => "Dev Effie Finn balloon"
  :library     => "Greta Hugo Imani apple dictionary"
  :cloister    => "Jun Kofi apple apple cat dictionary"
  :gymnasium   => "Lola Magnus dumbbell lantern"
  :kitchen     => "Nia Otto Priya cat cauldron cloud dictionary flour"
  :belfry      => "Quinn Rosa Sami apple bell"
  :laboratory  => "Tariq Uma apple cat cauldron cloud dictionary dumbbell flour"
  :observatory => "Vera Wilf Xia Yusuf Zelda anvil apple cloud dictionary flour lantern"
}

fn everything_in(game: Game) -> Text {
  seated = game.register.map(rescue => Piece.pupil(rescue.pupil))
  pieces = game.loose.map(it => it.piece) + game.arms.held + seated
  pieces.map(piece => piece.label()).sorted().join(" ")
}

test "however she plays a hall, everything stays in it and out of its walls" (
  presses: List<GamePress>,
) {
  set_time_limit(2m)
  indoors = Area.of_tiles(1, 1, columns: 22, rows: 12)
  for lesson in Lesson.all {
    var game = partway_through(lesson)
    for press in tick_by_tick(presses) {
      press_in_game(edit game, press)
      expect everything_in(game) == contents(lesson)
      for placed in game.loose.map(it => it.body.area()) + [game.wren.area()] {
        expect placed.overlaps(indoors) and not game.hall.room.walls.any(it => it.overlaps(placed))
      }
    }
  }
}

// Keeps a register of its own by README.md's rule, from what an onlooker could see.
data Referee { landed: List<Piece>, seated: List<Pupil> }

fn Referee.watch(edit self, before: Game, press: GamePress, after: Game) {
  if after.wren.footing != :floor {
    @landed = []
  } else if before.wren.footing != :floor and before.wren.next_fall(before.arms.pull) <= 250 {
    @landed = before.arms.held
  }

  for desk in after.hall.desks {
    if press is :run(_, _)
        and @landed.has(:pupil(desk.owner))
        and desk.area.overlaps(after.wren.area()) {
      @seated.push(desk.owner)
      break
    }
  }

  if press is :let_go(_) {
    for desk in after.hall.desks {
      piece = Piece.pupil(desk.owner)
      if @landed.has(piece) and not after.arms.held.has(piece) and can_walk_to(desk.area, before) {
        @seated.push(desk.owner)
      }
    }
  }

  @landed.retain(piece => after.arms.held.has(piece))
}

// Whether a pupil who sets off from Wren touches the desk within two tiles, before anything stops
// them. None of the school's gates is that near a desk.
fn can_walk_to(desk: Area, game: Game) -> Bool {
  for step in [-1, 1] {
    var walker = game.wren.area()
    for _ in 0..=2 * tile {
      if walker.bottom != desk.bottom { break }
      if game.hall.room.walls.any(wall => wall.overlaps(walker)) { break }
      if walker.right >= desk.left and walker.left <= desk.right { return true }
      walker = Area { ..walker, left: walker.left + step, right: walker.right + step }
    }
  }

  false
}

test "however she plays a hall, its register agrees with a referee's" (presses: List<GamePress>) {
  set_time_limit(2m)
  for lesson in Lesson.all {
    var game = partway_through(lesson)
    var referee = Referee {
      landed: game.arms.held.filter(piece => game.has_landed(piece)),
      seated: game.register.map(rescue => rescue.pupil),
    }

    for press in tick_by_tick(presses) {
      before = copy game
      press_in_game(edit game, press)
      referee.watch(before, press, game)
      expect game.register.map(rescue => rescue.pupil) == referee.seated
      expect game.is_won() == lesson.pupils().all(pupil => referee.seated.has(pupil))
    }
  }
}
