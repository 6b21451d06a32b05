// The truth. A seed settles all of it before the first season, and nothing here is ever told what
// anyone believes.
import random
import ./findings { Finding, Question }
import ./forecast { District, Signal }

pub const last_season = 10
pub const meters_a_season = 1900
pub const ice_meters = 19_000

pub type Season = Int where 1 <= it <= last_season

pub data Drill {
  site: District,
  listens_for: Signal,
  is_heated: Bool,
  rests_by_clock: Bool,
  // The drill is stuck for all of this season.
  stall: Season,
  // The question that the world answers in each season, without being asked.
  news: [Question; last_season],
}

pub fn Drill.from_seed(seed: u32) -> Drill {
  var rng = random.new(seed)
  var news: [Question; last_season] = [
    :sound, :pitch, :motion, :rests, :stamina, :warmth, :path, :width, :debris, :wake,
  ]

  // Faint signs come before plain ones, so the news is only shuffled within each act.
  for first in [1, 4, 7] { rng.shuffle(edit news[first..first + 3]) }
  Drill {
    site: District.all[rng.below(District.all.size)],
    listens_for: Signal.all[rng.below(Signal.all.size)],
    is_heated: rng.chance(0.5),
    rests_by_clock: rng.chance(0.5),
    stall: 1 + (news.find(:stamina) else panic("the stall is always in the news")),
    news,
  }
}

// How many meters of ice are behind the drill in a season. The rest goes on the Day.
pub fn Drill.depth(self, season: Season) -> Int {
  claim 0 <= result <= ice_meters

  meters_a_season * if season < @stall { season } else { season - 1 }
}

pub proof fn the_drill_never_backs_up(drill: Drill, earlier: Season, later: Season) {
  claim if earlier <= later { drill.depth(earlier) <= drill.depth(later) }
  claim drill.depth(last_season) == ice_meters - meters_a_season
}

pub fn Drill.answer(self, question: Question) -> Finding {
  claim result.question == question

  match question {
    :sound => :hum
    :pitch => :one_note
    :motion => :closer
    :rests => if @rests_by_clock { :by_clock } else { :by_tide }
    :warmth => if @is_heated { :warm } else { :cold }
    :stamina => :restarts
    :path => :straight
    :width => :narrow
    :debris => :metal
    :wake => :tether
    :bait => :ignores_bait
    :prayer => :ignores_prayer
    :pulse => :no_heartbeat
    :bearing => @site.bearing
    :hail => @listens_for.reply
    :top => :has_top
    :arrival => :visitor_comes
    :place => @site.finding
    :greeting => @listens_for.finding
  }
}

pub fn Drill.news_in(self, season: Season) -> Finding { @answer(@news[season - 1]) }
