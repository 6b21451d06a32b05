// What can be asked about the noise, and every answer that a theory or the world might give.

pub table Question | text: Str {
  sound            | "Does the Roof make a sound?"
  pitch            | "What sort of sound is it?"
  motion           | "Does it stay where it is?"
  rests            | "When does it rest?"
  warmth           | "How does the Roof feel?"
  stamina          | "Does it ever falter?"
  path             | "What path does it take?"
  width            | "How much of the Roof is affected?"
  debris           | "What falls from it?"
  wake             | "What comes behind it?"
  bait             | "Does it want food?"
  prayer           | "Does it do as it is asked?"
  pulse            | "Has it a heartbeat?"
  bearing          | "Where is it loudest?"
  hail             | "Does it answer a signal?"
  top              | "Does the Roof have a top?"
  arrival          | "What will come?"
  place            | "Where will it come?"
  greeting         | "How should it be hailed?"
}

// No observation or test can answer these.
pub fn Question.is_about_the_day(self) -> Bool { self is :arrival | :place | :greeting }

pub table Finding | question: Question | text: Str {
  hum             | :sound             | "a hum"
  silence         | :sound             | "silence"
  one_note        | :pitch             | "one steady note"
  groans          | :pitch             | "groans and scrapes"
  melody          | :pitch             | "a melody"
  closer          | :motion            | "it comes closer"
  stays_put       | :motion            | "it stays put"
  by_clock        | :rests             | "it rests by a clock"
  by_tide         | :rests             | "it rests with the tides"
  warm            | :warmth            | "warm ice"
  cold            | :warmth            | "cold ice"
  restarts        | :stamina           | "it stops and restarts"
  tireless        | :stamina           | "it never falters"
  straight        | :path              | "a straight path"
  wandering       | :path              | "a wandering path"
  narrow          | :width             | "one narrow spot"
  wide            | :width             | "trouble everywhere"
  metal           | :debris            | "falling metal"
  slime           | :debris            | "falling slime"
  frost           | :debris            | "falling frost"
  tether          | :wake              | "a line behind it"
  no_tether       | :wake              | "nothing behind it"
  takes_bait      | :bait              | "it goes for bait"
  ignores_bait    | :bait              | "it ignores bait"
  heeds_prayer    | :prayer            | "it heeds requests"
  ignores_prayer  | :prayer            | "it ignores requests"
  heartbeat       | :pulse             | "a heartbeat"
  no_heartbeat    | :pulse             | "no heartbeat"
  over_farms      | :bearing           | "loudest over the Farms"
  over_town       | :bearing           | "loudest over Old Town"
  over_docks      | :bearing           | "loudest over the Docks"
  answers_lamps   | :hail              | "it answers lamps"
  answers_drums   | :hail              | "it answers drums"
  answers_nothing | :hail              | "it answers no signal"
  has_top         | :top               | "the Roof has a top"
  endless         | :top               | "the Roof never ends"
  nothing_comes   | :arrival           | "nothing will come"
  collapse_comes  | :arrival           | "the Roof will fall"
  beast_comes     | :arrival           | "a beast will come"
  god_comes       | :arrival           | "a god will come"
  visitor_comes   | :arrival           | "a visitor will come"
  at_farms        | :place             | "it will come at the Farms"
  at_town         | :place             | "it will come at Old Town"
  at_docks        | :place             | "it will come at the Docks"
  use_lamps       | :greeting          | "hail it with lamps"
  use_drums       | :greeting          | "hail it with drums"
}

// Two findings contradict each other if they are different answers to one question.
pub fn Finding.contradicts(self, other: Finding) -> Bool {
  @question == other.question and self != other
}
