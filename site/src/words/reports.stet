// How each fact is announced to the Academy.
import ../rules/findings { Finding }

pub data Report { headline: Text, story: Text }

pub fn report_of(fact: Finding) -> Report {
  (headline, story) = wording(fact) else panic("no drill makes this true")
  Report { headline, story }
}

table wording(fact: Finding) -> (Str, Str)? {
  :hum            => ("The Roof is humming", "Every child knows that the world has a solid roof, with nothing beyond it. Last night, every child was kept awake by it.")
  :one_note       => ("It only knows one note", "The Conservatory has listened for a whole season, and reports a B flat. They describe the performance as committed.")
  :closer         => ("It is getting closer", "A dish that the hum merely rattled last season has now walked off its shelf. The dish has been made a Fellow.")
  :by_clock       => ("It keeps regular hours", "The hum takes a short rest once in every twenty-four hours. Nothing in the world takes twenty-four hours.")
  :by_tide        => ("It rests with the tides", "At the top of each tide the hum goes quiet for a while, like someone stopping to write home.")
  :warm           => ("The Roof is warm", "A student who was sent up to lick the Roof has come back, for the first time in the history of that punishment.")
  :cold           => ("The Roof is as cold as ever", "A student was sent up to lick the Roof, and find whether all this activity has warmed it. He is still there.")
  :restarts       => ("It has stopped. No, it hasn't", "There was a clank, and then a long silence. Now it coughs, tries again and gets nowhere. Someone claims to have heard swearing.")
  :straight       => ("It travels in a straight line", "The geometers have plotted its course, and find it perfectly straight. Nothing natural has ever shown so little curiosity.")
  :narrow         => ("It is no wider than a dinner plate", "All this noise comes from one tiny spot. Several prophets have asked for the measurement to be taken again.")
  :metal          => ("Something shiny has fallen", "Bright curled flakes are sifting down through the brine. They are harder than any tooth, and one has part of a number on it.")
  :tether         => ("It is trailing a line", "Close up, the echoes show a long thin cord behind the noise. It runs up, and up, in the direction where there isn't anything.")
  :ignores_bait   => ("The eel is untouched", "It hung there all season, in a good sauce. The noise did not alter its course by a whisker.")
  :ignores_prayer => ("It has declined to stop", "Four hundred citizens asked nicely, in unison. The noise carried on over the second verse.")
  :no_heartbeat   => ("It has no heartbeat", "The College of Physicians has pronounced it dead, and expects it to arrive on schedule.")
  :has_top        => ("The gong has an echo", "It came back from nineteen thousand meters up, where the ice simply stops. The gong is being questioned.")
  :over_farms     => ("It is above the Farms", "All three trumpets point to one spot, over the kelp. The farmers wish it known that they said so for nothing.")
  :over_town      => ("It is above Old Town", "All three trumpets point to one spot, directly over the Academy. The top floor has been given to the junior staff.")
  :over_docks     => ("It is above the Docks", "All three trumpets point to one spot, over the moorings. The harbormaster has prepared an invoice.")
  :answers_lamps  => ("It blinked", "The drums did nothing. But when the lamps were flashed, a faint light far up in the ice flashed back.")
  :answers_drums  => ("It went ping", "The lamps did nothing. But when the drums were beaten, something far up in the ice said ping, and waited.")
  else            => none
}
