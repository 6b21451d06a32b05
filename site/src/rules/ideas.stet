// The parts that theories are made of. Each one lists all that follows from it, and these lists are
// the only source of predictions in the game.
import ./findings { Finding, Question }

// A tenet is one of the claims that a school begins with.
pub table Tenet | text: Str                                     | implies: List<Finding> {
  solid         | "The Roof is solid ice, and goes up forever." | [:endless, :frost, :no_tether, :cold]
  inert         | "Ice does nothing, and never has."            | [:silence, :stays_put, :ignores_bait, :ignores_prayer, :no_heartbeat]
  eternal       | "Tomorrow will resemble today."               | [:tireless, :nothing_comes]
  tired         | "The Roof is tired of holding itself up."     | [:hum, :groans, :wide, :collapse_comes]
  tidal         | "Each tide drags a crack further down."       | [:closer, :by_tide, :restarts, :wandering]
  mindless      | "Nobody is doing this on purpose."            | [:cold, :frost, :ignores_bait, :ignores_prayer, :no_heartbeat, :answers_nothing]
  alive         | "Something lives in the Roof."                | [:hum, :warm, :heartbeat, :slime]
  burrowing     | "It is chewing its way down."                 | [:closer, :restarts, :narrow, :wandering]
  hungry        | "It has smelled our kelp."                    | [:takes_bait, :over_farms, :beast_comes, :at_farms]
  singing       | "The maker of the Roof has begun to sing."    | [:hum, :one_note, :wide, :endless]
  perfect       | "The Singer is perfect in every way."         | [:by_clock, :straight, :tireless, :no_heartbeat]
  loving        | "It is coming to see us in particular."       | [:closer, :heeds_prayer, :over_town, :god_comes, :at_town]
  floor         | "Our Roof is somebody else's floor."          | [:has_top, :tether]
  digging       | "A neighbor is digging through with a spade." | [:hum, :groans, :closer, :narrow, :metal, :heartbeat]
  sociable      | "The Neighbor is like us, and means to call." | [:restarts, :wandering, :heeds_prayer, :visitor_comes]
}

// An excuse fits any theory. Its words follow the theory's subject, as in "The Worm is shy."
pub table Excuse | words: Str                                      | implies: List<Finding> {
  throat         | "is only clearing its throat"                   | [:hum, :groans, :nothing_comes]
  flute          | "has swallowed a flute"                         | [:hum, :one_note, :narrow]
  wheels         | "turns on a wheel, which turns on a wheel"      | [:one_note, :tireless, :no_heartbeat]
  jack           | "holds still, and the floor is rising"          | [:closer, :wide, :collapse_comes]
  stairs         | "is coming down a spiral staircase"             | [:closer, :restarts, :wandering]
  office         | "keeps office hours"                            | [:by_clock, :ignores_prayer]
  key            | "is wound up daily with a key"                  | [:by_clock, :metal, :tireless]
  seasick        | "gets seasick"                                  | [:by_tide, :slime, :ignores_bait]
  ball           | "is tugged by a vast, striped, invisible ball"  | [:by_tide, :has_top]
  fever          | "has a fever"                                   | [:warm, :heartbeat, :beast_comes]
  kettle         | "has put the kettle on"                         | [:warm, :one_note]
  scarf          | "is wrapped in a very thick scarf"              | [:cold, :no_heartbeat]
  dead           | "is dead, but has momentum"                     | [:cold, :straight, :no_heartbeat, :collapse_comes]
  hat            | "went back for its hat"                         | [:restarts, :wandering]
  faith          | "is testing our faith"                          | [:restarts, :ignores_prayer, :god_comes]
  rails          | "runs on rails"                                 | [:straight, :metal, :wide]
  bent           | "wanders, but the universe bends to match"      | [:straight, :endless]
  corset         | "is wearing a corset"                           | [:narrow, :ignores_bait]
  tooth          | "is the tip of a single tooth"                  | [:narrow, :takes_bait, :beast_comes]
  crown          | "is shedding its crown"                         | [:metal, :god_comes]
  hook           | "is bait, and we are being fished for"          | [:tether, :metal, :beast_comes]
  leash          | "is on a leash, and somebody has the other end" | [:tether, :has_top, :visitor_comes]
  attics         | "has an attic, which has an attic"              | [:has_top, :nothing_comes]
  salad          | "is fond of salad"                              | [:over_farms, :takes_bait, :at_farms]
  lectures       | "wishes to attend our lectures"                 | [:over_town, :heeds_prayer, :at_town]
  anchor         | "is looking for somewhere to moor"              | [:over_docks, :wandering, :at_docks]
  eye            | "has one enormous eye"                          | [:answers_lamps, :use_lamps]
  ear            | "has one enormous ear"                          | [:answers_drums, :use_drums]
}

pub type Idea = tenet(Tenet) | patch(Excuse)

pub fn Idea.implies(self) -> List<Finding> {
  claim if self is :tenet(tenet) { result == tenet.implies }
  claim if self is :patch(excuse) { result == excuse.implies }

  // No idea gives two answers to one question.
  claim every one in result {
    every other in result { one == other or one.question != other.question }
  }

  match self {
    :tenet(tenet) => tenet.implies
    :patch(excuse) => excuse.implies
  }
}

// Returns none if the idea has nothing to say on the question.
pub fn Idea.answer(self, question: Question) -> Finding? {
  claim if result is some(finding) { @implies().has(finding) and finding.question == question }
  claim if result is none {
    every finding in @implies() { finding.question != question }
  }

  @implies().first_where(finding => finding.question == question)
}

pub fn Idea.contradicts(self, fact: Finding) -> Bool {
  claim result
    == any finding in @implies() { finding.question == fact.question and finding != fact }

  @implies().any(finding => finding.contradicts(fact))
}
