// A game is ten seasons. In each, an observation arrives, the player makes one decision, the
// scholars debate, and the city builds.
import ./academy { Academy, Defection, Fact, Patch }
import ./alteration { Alteration }
import ./city { City, Ward, ward_count }
import ./debate
import ./drill { Drill, Season, ice_meters, last_season }
import ./findings { Finding, Question }
import ./forecast { Forecast }
import ./ideas { Excuse, Idea }
import ./scholars { Pamphlet, Scholar }
import ./theory { School, Theory }

pub const first_purse = 3
pub const stipend = 1
pub const foresight_prize = 2

pub table Trial | question: Question | price: Size | title: Str {
  bait          | :bait              | 3           | "Hang a fine eel from the Roof"
  prayer        | :prayer            | 3           | "Ask it politely to stop"
  pulse         | :pulse             | 3           | "Listen for a heartbeat"
  gong          | :top               | 4           | "Strike the great gong, and wait for an echo"
  survey        | :bearing           | 5           | "Raise three ear trumpets"
  hail          | :hail              | 5           | "Signal with lamps and drums"
}

pub type Decision = endorse(School) | patch(School, Excuse) | run(Trial)
pub type Refusal = not_now | needless_excuse | already_known | too_dear

// A ward that was rebuilt, the school whose advice it took, and what that changed.
pub data Work { ward: Ward, school: School, alteration: Alteration }

// What came of a season's decision.
pub data Minutes { decision: Decision, defections: List<Defection>, works: List<Work> }

pub type Stage = deciding | adjourned(Minutes) | over

pub type Game {
  pub readonly drill: Drill,
  pub readonly season: Season = 1,
  pub readonly stage: Stage = :deciding,
  pub readonly pearls: Size = first_purse,
  pub readonly was_foreseen: Bool = false,
  pub readonly academy: Academy,
  pub readonly city: City,
}
  // Whatever is observed or tested is true of the drill.
  claim every fact in @academy.facts { fact.finding == @drill.answer(fact.finding.question) }
  // No season's news is lost, and all else that's known came from a test.
  claim @academy.facts.filter(fact => not fact.is_from_test) == news_up_to(@drill, @season)
  // Once a season is decided, every scholar holds a theory that they doubt least.
  claim @stage is :deciding or every scholar: Scholar { @academy.is_settled(scholar) }
  claim @stage is not :over or @season == last_season
  claim every method { @drill == old @drill and @academy.remembers(old @academy) }
  // The city changes only when a season is decided, and then just as the minutes say.
  claim every method {
    if old @stage is :deciding and @stage is :adjourned(minutes) {
      is_true_account(minutes.works, old @city, @city, @academy)
    } else {
      @city == old @city
    }
  }
  // The builders do every job that's needed. An endorsement gives them a third.
  claim every method {
    if old @stage is :deciding and @stage is :adjourned(minutes) {
      are_due(minutes.works, 2 + Int(minutes.decision is :endorse(_)), old @city, @academy)
    }
  }

spec fn news_up_to(drill: Drill, season: Season) -> List<Fact> {
  news = Fact { finding: drill.answer(drill.news[season - 1]), season }
  if season == 1 { [news] } else { news_up_to(drill, season - 1) + [news] }
}

// Each work is on a different ward, which expected something else before and now expects what its
// school does, and it says how the two differ. No other ward has changed.
spec fn is_true_account(works: [Work], before: City, after: City, academy: Academy) -> Bool {
  are_different = every later in 0..works.size {
    every earlier in 0..later { works[earlier].ward != works[later].ward }
  }

  are_built = every work in works {
    after.wards[work.ward] == academy.forecast(work.school)
      and before.wards[work.ward] != after.wards[work.ward]
      and work.alteration == Alteration.of(before.wards[work.ward], after.wards[work.ward])
  }

  are_all = every ward in 0..ward_count {
    after.wards[ward] == before.wards[ward] or any work in works { work.ward == ward }
  }

  are_different and are_built and are_all
}

// Of a season's jobs, the first is the largest school's and the rest are the Academy's. The works
// are just those jobs that some ward needed, in that order.
spec fn are_due(works: [Work], jobs: Int, before: City, academy: Academy) -> Bool {
  (largest, endorsed) = (academy.largest_school(), academy.endorsed)
  first = Int(jobs >= 1 and is_needed(academy.forecast(largest), before, works, 0))
  second = Int(jobs >= 2 and is_needed(academy.forecast(endorsed), before, works, first))
  third = Int(jobs >= 3 and is_needed(academy.forecast(endorsed), before, works, first + second))
  works.size == first + second + third and every at, work in works {
    work.school == if at < first { largest } else { endorsed }
  }
}

// Whether a ward still expects something else, leaving aside those of the works that are done.
spec fn is_needed(forecast: Forecast, before: City, works: [Work], done: Int) -> Bool {
  any ward in 0..ward_count {
    before.wards[ward] != forecast and every at, work in works { at >= done or work.ward != ward }
  }
}

pub fn Game.new(drill: Drill) -> Game {
  var academy = Academy()
  academy.record(Fact { finding: drill.news_in(1), season: 1 })
  Game { drill, academy, city: City() }
}

pub fn Game.news(self) -> Finding { @drill.news_in(@season) }

pub fn Game.depth(self) -> Int {
  if @stage is :over { ice_meters } else { @drill.depth(@season) }
}

pub fn Game.is_humming(self) -> Bool { @stage is not :over and @season != @drill.stall }

pub fn Game.result_of(self, trial: Trial) -> Finding? {
  @academy.findings().first_where(finding => finding.question == trial.question)
}

pub fn Game.refusal(self, decision: Decision) -> Refusal? {
  claim (result is none)
    == (@stage is :deciding and match decision {
      :endorse(_) => true
      :patch(school, excuse) => not @academy.theory(school).patches.has(excuse)
        and any fact in @academy.facts {
          excuse.implies.has(fact.finding) and not @academy.theory(school).predicts(fact.finding)
        }
      :run(trial) => trial.price <= @pearls
        and every fact in @academy.facts { fact.finding.question != trial.question }
    })

  if @stage is not :deciding { return :not_now }
  match decision {
    :endorse(_) => none
    :patch(school, excuse) if @academy.theory(school).can_attach(excuse, @academy.findings()) =>
      none
    :patch(_, _) => :needless_excuse
    :run(trial) if @result_of(trial) is not none => :already_known
    :run(trial) if trial.price > @pearls => :too_dear
    :run(_) => none
  }
}

pub fn Game.decide(edit self, decision: Decision) {
  claim fails == ((old self).refusal(decision) is not none)
  claim if fails { identical(self, old self) } else { @stage is :adjourned(_) }

  // No decision moves the drill or the calendar, and the player always has one to make.
  claim @season == old @season and @depth() == (old self).depth()
  claim if old @stage is :deciding and decision is :endorse(_) { succeeds }
  claim if succeeds {
    @pearls == old @pearls - if decision is :run(trial) { trial.price } else { 0 }
  }

  // The decision is minuted and carried out. Nothing else moves the seal or adds a fact.
  claim if succeeds {
    @stage is :adjourned(minutes) and minutes.decision == decision
  }

  claim if succeeds {
    @academy.endorsed == if decision is :endorse(school) { school } else { old @academy.endorsed }
  }

  claim if succeeds and decision is :run(trial) {
    @academy.facts
      == old @academy.facts
        + [Fact { finding: @drill.answer(trial.question), season: @season, is_from_test: true }]
  } else {
    @academy.facts == old @academy.facts
  }

  claim if succeeds and decision is :patch(school, excuse) {
    @academy.patches.get(old @academy.patches.size) == Patch { school, excuse, season: @season }
  }

  // Any other new patch is a scholar's, and isn't on the endorsed theory.
  spec decided = old @academy.patches.size + Int(decision is :patch(_, _))
  claim if succeeds {
    @academy.patches.size <= decided + 1 and every at in decided..@academy.patches.size {
      @academy.patches[at].author is not none and @academy.patches[at].school != @academy.endorsed
    }
  }

  // An endorsed theory's followers all sign.
  claim if succeeds and decision is :endorse(school) {
    every scholar: Scholar {
      if (old @academy).side(scholar) == school {
        @academy.press.has(Pamphlet { author: scholar, genre: :signature, school, season: @season })
      }
    }
  }

  // The minutes name just the scholars who changed sides.
  claim if succeeds and @stage is :adjourned(minutes) {
    every scholar: Scholar {
      minutes.defections.count(defection => defection.scholar == scholar)
        == Int(@academy.side(scholar) != (old @academy).side(scholar))
    }
  }

  // The builders are never idle while a ward is out of step with the Academy.
  claim if succeeds and @city == old @city {
    every ward in @city.wards { ward == @academy.forecast(@academy.endorsed) }
  }

  if @refusal(decision) is some(reason) { fail reason }
  match decision {
    :endorse(school) => @academy.endorse(school, @season)
    :patch(school, excuse) => @academy.attach(Patch { school, excuse, season: @season })
    :run(trial) => {
      @pearls -= trial.price
      finding = @drill.answer(trial.question)
      @academy.record(Fact { finding, season: @season, is_from_test: true })
    }
  }

  defections = debate.hold(edit @academy, @season)
  works = prepare(edit @city, @academy, is_proclaimed: decision is :endorse(_))
  @stage = :adjourned(Minutes { decision, defections, works })
}

// One ward follows the largest school, and one follows the Academy, or two after an endorsement.
// No ward is rebuilt twice in a season, so a job is dropped if no other ward needs it.
fn prepare(edit city: City, academy: Academy, is_proclaimed: Bool) -> List<Work> {
  claim is_true_account(result, old city, city, academy)
  claim are_due(result, 2 + Int(is_proclaimed), old city, academy)

  var advisers: List<School> = [academy.largest_school(), academy.endorsed]
  if is_proclaimed { advisers.push(academy.endorsed) }
  before = copy city.wards
  var works = List<Work>()
  for job, school in advisers {
    invariant is_true_account(works, old city, city, academy)
    invariant are_due(works, job, old city, academy)

    rebuilt = works.map(work => work.ward)
    ward = city.prepare(academy.forecast(school), spared: rebuilt) else continue
    works.push(Work { ward, school, alteration: Alteration.of(before[ward], city.wards[ward]) })
  }

  works
}

// Begins the next season, or the Day.
pub fn Game.go_on(edit self) {
  claim succeeds == (old @stage is :adjourned(_))
  claim if fails { identical(self, old self) }
  claim if succeeds and old @season < last_season {
    @season == old @season + 1 and @stage is :deciding
  }

  claim if succeeds and old @season == last_season { @stage is :over and @depth() == ice_meters }

  // A new season's news is recorded, and paid for if the endorsed theory foresaw it.
  claim if succeeds and @stage is :deciding {
    @academy.facts == old @academy.facts + [Fact { finding: @news(), season: @season }]
      and @was_foreseen == (old @academy).theory(old @academy.endorsed).predicts(@news())
      and @pearls == old @pearls + if @was_foreseen { 3 } else { 1 }
  } else {
    @academy.facts == old @academy.facts and @pearls == old @pearls
  }

  // Nobody changes their mind between seasons, or on the Day.
  claim @academy.endorsed == old @academy.endorsed
  claim @academy.patches == old @academy.patches and @academy.press == old @academy.press
  claim every scholar: Scholar { @academy.side(scholar) == (old @academy).side(scholar) }

  if @stage is not :adjourned(_) { fail Refusal.not_now }
  if @season == last_season {
    @stage = :over
    return
  }

  @season += 1
  @stage = :deciding
  news = @drill.news_in(@season)
  @academy.record(Fact { finding: news, season: @season })
  @was_foreseen = @academy.theory(@academy.endorsed).predicts(news)
  @pearls += stipend + if @was_foreseen { foresight_prize } else { 0 }
}

// Two games with one drill find it at the same depth in the same season, whatever they believe.
pub proof fn belief_moves_no_ice(one: Game, other: Game) {
  require one.drill == other.drill and one.season == other.season
  require (one.stage is :over) == (other.stage is :over)
  claim one.depth() == other.depth() and one.news() == other.news()
}

// The two dearest tests keep their promise: a theory that predicts the result knows where to wait,
// or how to say hello.
pub proof fn the_dearest_tests_teach_the_truth(theory: Theory, drill: Drill) {
  claim if theory.predicts(drill.answer(Trial.survey.question)) {
    Forecast.of(theory).place == drill.site
  }

  claim if theory.predicts(drill.answer(Trial.hail.question)) {
    Forecast.of(theory).greeting == drill.listens_for
  }

  follows_along(theory, drill.site.bearing, drill.site.finding)
  follows_along(theory, drill.listens_for.reply, drill.listens_for.finding)
}

// Every idea that gives the sign draws the moral, and none denies the moral without denying the
// sign.
proof fn follows_along(theory: Theory, sign: Finding, moral: Finding) {
  require every idea: Idea {
    if idea.implies().has(sign) { idea.implies().has(moral) }
  }

  require every idea: Idea {
    if idea.contradicts(moral) { idea.contradicts(sign) }
  }

  claim if theory.predicts(sign) { theory.predicts(moral) }
}
