// The picture of the world, which shows the player what nobody in it can see.
import browser
import ../rules/city { Ward, ward_count }
import ../rules/ending { Ending }
import ../rules/forecast { Forecast }
import ../rules/game { Game }
import ./arrival { draw_arrival, probe_drop, station_of }
import ./layout { Layout }
import ./moon
import ./paint { Frame, Pen, Point, approach, at, begin_frame, mix, scatter }
import ./town
import ./wards { color_of, draw_ward }

const citizens_a_ward = 3

// A ward's building, and how far it has risen, from 0 to 1.
data Building { forecast: Forecast = Forecast {}, growth: F64 = 1.0 }

// The picture lags behind the game, so that each change can be watched.
pub type Scene {
  meters: F64 = 0.0,
  buildings: [Building; ward_count] = [Building {}; ward_count],
  ending: Ending? = none,
  // How far the Day has got, from 0 to 1.
  emergence: F64 = 0.0,
}

pub fn Scene.new() -> Scene { Scene {} }

// There's an ending only on the Day. Another telling's Day begins afresh if it ends differently.
pub fn Scene.follow(edit self, game: Game, ending: Ending?, seconds: F64) {
  // The drill is never seen to climb, so an earlier season has it in its place at once.
  @meters = min(approach(@meters, F64(game.depth()), seconds), F64(game.depth()))
  if ending != @ending { (@ending, @emergence) = (ending, 0.0) }
  if ending is not none { @emergence = approach(@emergence, 1.0, seconds / 3.0) }

  for ward, forecast in game.city.wards {
    edit building = @buildings[ward]
    if building.forecast != forecast { building = Building { forecast, growth: 0.0 } }
    building.growth = approach(building.growth, 1.0, seconds)
  }
}

pub fn Scene.draw(self, pen: Pen, game: Game, time: F64) {
  layout = Layout.of(begin_frame(pen, Frame { width: 600.0, height: 640.0 }))
  site = game.drill.site
  probe = Point { x: layout.middle_of(site), y: layout.level_of(@meters) + probe_drop * @emergence }
  moon.draw_sky(pen, layout, site, time)
  moon.draw_sea(pen, layout, time)
  town.draw_seabed(pen, layout, time)
  @draw_beams(pen, layout)
  moon.draw_ice(pen, layout)
  if game.is_humming() { moon.draw_hum(pen, probe, time) }
  for row in 0..2 {
    for ward in row..ward_count by 2 { @draw_building(pen, layout, ward, time) }
  }

  @draw_citizens(pen, layout, time)
  moon.draw_drill(pen, layout, probe, game.depth())
  if @ending is some(ending) {
    draw_arrival(pen, layout, probe, game, ending, @emergence, time)
  }
}

fn Scene.draw_beams(self, pen: Pen, layout: Layout) {
  for ward, building in @buildings {
    place = building.forecast.place else continue
    color = color_of(building.forecast.arrival)
    town.draw_beam(pen, layout.plot_of(ward), layout.roof_above(place), color)
  }
}

fn Scene.draw_building(self, pen: Pen, layout: Layout, ward: Ward, time: F64) {
  (building, plot) = (@buildings[ward], layout.plot_of(ward))
  watched = building.forecast.place.map(place => layout.roof_above(place))
    else Point { ..plot, y: 0.0 }
  aim = (watched.x - plot.x).atan2(plot.y - watched.y)
  at(pen, plot.x, plot.y, scale: building.growth, () => {
    draw_ward(pen, building.forecast, aim, time + F64(ward))
  })
}

fn Scene.draw_citizens(self, pen: Pen, layout: Layout, time: F64) {
  for citizen in 0..ward_count * citizens_a_ward {
    ward = citizen / citizens_a_ward
    (home, forecast) = (layout.plot_of(ward), @buildings[ward].forecast)
    own_time = time + 20.0 * scatter(citizen, 30)
    stroll = Point {
      x: home.x + 30.0 * (own_time * 0.25).sin(),
      y: mix(layout.seabed - 30.0, layout.roof + 70.0, scatter(citizen, 31).pow(2.0)),
    }

    station = station_of(layout, citizen, forecast, home) else stroll
    place = Point {
      x: mix(stroll.x, station.x, @emergence),
      y: mix(stroll.y, station.y, @emergence) + 6.0 * own_time.sin(),
    }

    town.draw_citizen(pen, place, forecast, own_time)
  }
}
