// Puts the whole canvas together, and eases it from one moment of the game to the next.
import ../rules/game { Game }
import ../rules/occasion { Occasion }
import ../rules/story { Story }
import ./blend { Blend, approach, ease }
import ./brush { Brush }
import ./bubble
import ./company
import ./furniture { room_top }
import ./meadow
import ./rooms

pub const width = 960.0
pub const height = 720.0

pub type Theater { blend: Blend, openness: F64, occasion: Occasion?, darkness: F64 = 0.0 }

pub fn Theater.new(game: Game, shown: Story) -> Theater {
  Theater { blend: Blend(shown), openness: openness_for(game), occasion: game.occasion() }
}

fn openness_for(game: Game) -> F64 {
  if game.stage == :picnic { 1.0 } else { 0.0 }
}

// A `step` of 1 is as long as a fade takes.
pub fn Theater.follow(edit self, game: Game, shown: Story, step: F64) {
  if game.occasion() != @occasion { @darkness = 1.0 }
  @occasion = game.occasion()
  @darkness = approach(@darkness, 0.0, step)
  @openness = approach(@openness, openness_for(game), step)
  @blend.move_toward(shown, step)
}

pub fn Theater.draw(self, brush: Brush, game: Game, time: F64) {
  black_out(brush)
  brush.at(0.0, room_top, () => draw_room(brush, game, time))
  brush.faded(@darkness, () => black_out(brush))

  openness = ease(@openness)
  scale = 0.9 + openness * 0.1
  (x, y) = (width * (1.0 - scale) / 2.0, 34.0 + (meadow.headroom - 34.0) * openness)
  coats = game.life.layers.size
  brush.at(x, y, () => bubble.draw(brush, @blend, coats, time, openness: openness), scale: scale)
}

fn black_out(brush: Brush) { brush.box(0.0, 0.0, width, height, "#1f1a2c") }

fn draw_room(brush: Brush, game: Game, time: F64) {
  if game.stage == :picnic { return }
  if game.occasion() is some(occasion) {
    sitters = company.at_occasion(game, occasion)
    rooms.draw(brush, occasion, time, () => company.draw(brush, sitters, time))
  } else {
    rooms.draw_parlor(brush, time, () => company.draw(brush, company.at_visit(game), time))
  }

  bubble.draw_trail(brush, company.your_seat + 58.0, 56.0, 1.0)
}
