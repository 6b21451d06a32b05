// The picture of the world, which shows the player what nobody in it can see.
import browser
import ../rules/game { Game }
import ./moon { Stage }
import ./paint { Frame, Pen, Point, approach, begin_frame }

// The picture lags behind the game, so that each change can be watched.
pub type Scene { meters: F64 = 0.0 }

pub fn Scene.new() -> Scene { Scene {} }

pub fn Scene.follow(edit self, game: Game, seconds: F64) {
  @meters = approach(@meters, F64(game.depth()), seconds)
}

pub fn Scene.draw(self, pen: Pen, game: Game, time: F64) {
  stage = Stage.of(begin_frame(pen, Frame { width: 600.0, height: 640.0 }))
  site = game.drill.site
  probe = Point { x: stage.middle_of(site), y: stage.level_of(@meters) }
  moon.draw_sky(pen, stage, site, time)
  moon.draw_sea(pen, stage, time)
  moon.draw_ice(pen, stage)
  if game.season != game.drill.stall { moon.draw_hum(pen, probe, time) }
  moon.draw_drill(pen, stage, probe, game.depth())
}
