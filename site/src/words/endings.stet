// The story of each ending, as it was told below the ice and as it was logged above.
import ../rules/count { Count, support }
import ../rules/ending { outcome }
import ../rules/forecast { District }
import ../rules/game { Game }
import ./names { number_word }

pub data Epilogue { story: Text, log: Text }

pub fn epilogue_of(game: Game) -> Epilogue {
  site = game.drill.site
  match outcome(game) {
    :hello => Epilogue {
      story: "The ice opens above {site.text}, and the whole city is there, with a spare room made up. Something small and bright comes down on a string. You signal once. It signals once. You signal twice. There is a long pause, while somebody a very great way off drops a cup of coffee. By morning, every scholar has always said so.",
      log: "It answered. It counted. There is bunting. Wake everyone.",
    }
    :reception => Epilogue {
      story: "The ice opens above {site.text}, exactly where the chairs are. The visitor is welcomed in a speech of eleven hours, by means that it has no way to notice. It hangs there politely until its battery runs down, and is remembered as a wonderful listener.",
      log: "Many organisms, sitting in rows. No response to our signals. Possibly a kind of coral.",
    }
    :wrong_door => Epilogue {
      story: "The guest houses are aired and the cake is iced. The visitor comes through above {site.text}, where {waiting_text(Count.of(game).voices_for(site.finding))}, and shines its lamp for a while on the back of a shed. The Academy concludes that there is somebody upstairs, and that they are very rude.",
      log: "Water, as hoped. One oddly rectangular rock. Something that looks like cake, far off.",
    }
    :trophy => Epilogue {
      story: "The beast puts its nose through above {site.text}, and meets every harpoon in the city. It is over in a moment. It proves to be inedible, and now hangs in the Academy's dining hall. Nobody likes to mention that its tail is still being tugged.",
      log: "Signal lost four seconds after breakthrough. Last frame shows something pointed. Requesting a larger drill.",
    }
    :rear_guard => Epilogue {
      story: "The army waits, facing gallantly {facing_text(game)}. The beast comes through above {site.text}, looks at the backs of their heads, takes a little water and goes to sleep. A medal is struck for having frightened it.",
      log: "Life confirmed. It appears to be armed, and shy.",
    }
    :idol => Epilogue {
      story: "The choirs are in place above {site.text} when the god descends. It is smaller than was thought, and has a serial number, which becomes the first line of the creed. Within a week it has been so thickly gilded that it can no longer see.",
      log: "Life confirmed. Camera obscured by offerings. The ethics board would like a word.",
    }
    :schism => Epilogue {
      story: "The temples are full, and the god turns up above {site.text} without a word to anyone. One half of the faithful say that it missed. The other half say that the temples did. They have not spoken since, except in pamphlets.",
      log: "Distant singing on the hydrophone. Then two lots of singing. Then breakages.",
    }
    :near_miss => Epilogue {
      story: "Everyone has been moved out from under {site.text}, and watches from a safe distance as the end of the world arrives. It is one piece of ice, the size of a dinner plate. The Academy announces that its precautions have been a complete success.",
      log: "Broke through over a deserted town, ringed with warning signs. How did they know?",
    }
    :lifeless => Epilogue {
      story: "The city gets under its umbrellas, puts out the lights and holds its breath. A lamp comes down above {site.text}, looks about for a month, and is wound up again. Some of the shelters have yet to be told.",
      log: "No signs of life. Some large mushroom-shaped minerals. Program canceled.",
    }
    :fence => Epilogue {
      story: "The Academy has worked out precisely where nothing will happen, and nothing duly comes through above {site.text}, with its lights on. A tasteful fence is put up around it. Children who ask about the fence are told that there is no fence.",
      log: "We have been put in a box. It has a small plaque, which is blank.",
    }
    :minutes => Epilogue {
      story: "A machine from another world comes through above {site.text} during a meeting of the Academy. As it is not on the agenda, it cannot be discussed. People learn to swim around it, and the textbooks are reprinted without changes.",
      log: "Found a civilization. Cannot get its attention.",
    }
    :symposium => Epilogue {
      story: "Everyone knows that it will come above {site.text}, and no two agree on what it is. The probe is prayed to, propped up, offered tea and lightly stabbed. It is then asked to settle the matter, and its silence is claimed by all sides.",
      log: "They are arguing, and some are pointing at the footnotes. Intelligence confirmed.",
    }
    :footnote => Epilogue {
      story: "The probe comes through above {site.text}, while the city is busy shouting at itself. The few who see it each see what they expected, and hurry off to write it up. It survives in the literature as a disputed footnote.",
      log: "Hydrophone saturated by a continuous noise from below. Theories differ as to the cause.",
    }
  }
}

// Where the army of "The Rear Guard" faces.
fn facing_text(game: Game) -> Text {
  claim every place: District {
    (result == "toward {place.text}") == (support(game, place.finding) >= 10)
  }

  claim (result == "in several directions")
    == every place: District { support(game, place.finding) < 10 }

  place = Count.of(game).consensus().place else return "in several directions"
  "toward {place.text}"
}

// How many were at the right place in "The Wrong Door".
fn waiting_text(voices: Int) -> Text {
  // Ten would have agreed on the place, and brought another ending.
  proved require 0 <= voices <= 9

  if voices == 0 { return "nobody has thought to wait" }
  verb = if voices == 1 { "has" } else { "have" }
  "only {number_word(voices)} {verb} thought to wait, which is too few to be noticed"
}
