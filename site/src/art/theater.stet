// Puts the whole canvas together, and eases it from one moment of the game to the next.
import ../rules/game { Game }
import ../rules/life { Life }
import ../rules/occasion { Occasion, age_at_picnic }
import ../rules/pearl { Ring }
import ../rules/story { Story, original }
import ./blend { Blend, approach, ease }
import ./brush { Brush }
import ./bubble
import ./company
import ./furniture { room_top }
import ./meadow
import ./rooms
import ./slice

pub const width = 960.0
pub const height = 720.0

pub type Theater {
  blend: Blend,
  occasion: Occasion?,
  openness: F64,        // At 1 the picnic fills the canvas, and at 0 it floats over a room.
  darkness: F64 = 0.0,  // The room goes dark as the years pass.
  slicing: F64 = 0.0,   // The pearl is shown whole, and has been cut open by the time this is 1.
}

pub fn Theater.new(game: Game, shown: Story) -> Theater {
  Theater { blend: Blend(shown), openness: openness_for(game), occasion: game.occasion() }
}

fn openness_for(game: Game) -> F64 {
  if game.stage == :picnic { 1.0 } else { 0.0 }
}

// A `step` of 1 is as long as a fade takes.
pub fn Theater.follow(edit self, game: Game, shown: Story, step: F64) {
  if game.occasion() != @occasion { @darkness = 1.0 }
  @occasion = game.occasion()
  @darkness = approach(@darkness, 0.0, step)
  @openness = approach(@openness, openness_for(game), step)
  @slicing = if game.stage == :sliced { approach(@slicing, 1.0, step / 4.0) } else { 0.0 }
  @blend.move_toward(shown, step)
}

pub fn Theater.draw(self, brush: Brush, game: Game, ring: Ring, time: F64) {
  black_out(brush)
  if game.stage == :sliced {
    @draw_pearl(brush, game.life, ring, time)
  } else {
    @draw_telling(brush, game, time)
  }
}

fn Theater.draw_pearl(self, brush: Brush, life: Life, ring: Ring, time: F64) {
  opened = ease(max(0.0, @slicing * 2.0 - 1.0))
  slice.draw(brush, life, ring, opened, time)
  (coats, title): (Int, Text) = match ring {
    :core => (0, "Yours, at {age_at_picnic}")
    :telling(occasion) => (Int(occasion) + 1, "Yours, as told at {occasion.age}")
    :skin => (life.layers.size, "Yours, now")
  }

  brush.faded(opened, () => {
    draw_miniature(brush, 30.0, "Hers", Blend(original), 0, time)
    draw_miniature(brush, 508.0, title, @blend, coats, time)
  })
}

fn draw_miniature(brush: Brush, x: F64, title: Str, blend: Blend, coats: Int, time: F64) {
  scale = 0.44
  brush.at(x, 24.0, () => bubble.draw(brush, blend, coats, time), scale: scale)
  brush.label(title, x + meadow.width * scale / 2.0, 262.0, "#f1e9df", size: 24)
}

fn Theater.draw_telling(self, brush: Brush, game: Game, time: F64) {
  brush.at(0.0, room_top, () => draw_room(brush, game, time))
  brush.faded(@darkness, () => black_out(brush))

  openness = ease(@openness)
  scale = 0.9 + openness * 0.1
  (x, y) = (width * (1.0 - scale) / 2.0, 34.0 + (meadow.headroom - 34.0) * openness)
  coats = game.life.layers.size
  brush.at(x, y, () => bubble.draw(brush, @blend, coats, time, openness: openness), scale: scale)
}

fn black_out(brush: Brush) { brush.box(0.0, 0.0, width, height, "#1f1a2c") }

fn draw_room(brush: Brush, game: Game, time: F64) {
  if game.stage == :picnic { return }
  if game.occasion() is some(occasion) {
    sitters = company.at_occasion(game, occasion)
    rooms.draw(brush, occasion, time, () => company.draw(brush, sitters, time))
  } else {
    rooms.draw_parlor(brush, time, () => company.draw(brush, company.at_visit(game), time))
  }

  bubble.draw_trail(brush, company.your_seat + 58.0, 56.0)
}
