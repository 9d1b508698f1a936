// Why counting the register is as good as calling it.
part of game

spec fn Game.is_at_large(self, piece: Piece) -> Bool {
  @arms.held.has(piece) or any one in @loose { one.piece == piece }
}

proof fn at_large_until_rescued(game: Game, pupil: Pupil) {
  claim game.is_at_large(:pupil(pupil))
    == (not game.has_rescued(pupil) and any it in game.hall.pupils { it.pupil == pupil })
}

proof fn the_rest_are_at_large(game: Game) {
  spec is_anyone_left =
    game.loose.any(one => one.piece.is_pupil()) or game.arms.held.any(piece => piece.is_pupil())
  claim every it in game.hall.pupils { game.has_rescued(it.pupil) or is_anyone_left } by {
    at_large_until_rescued(game, it.pupil)
  }

  claim if is_anyone_left {
    any it in game.hall.pupils { not game.has_rescued(it.pupil) }
  }

  if game.loose.first_where(one => one.piece.is_pupil())?.piece is some(:pupil(overhead)) {
    at_large_until_rescued(game, overhead)
  }

  if game.arms.held.first_where(piece => piece.is_pupil()) is some(:pupil(held)) {
    at_large_until_rescued(game, held)
  }
}
