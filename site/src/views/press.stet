// Everything that the scholars have published, and can't take back.
import ../rules/scholars { Pamphlet }
import ../state
import ../words/pamphlets { excerpt_of, stance_of }
import ./portrait { Portrait }

pub view Press() {
  live press = state.game.academy.press

  for season in reverse 0..=state.game.season {
    printed = @press.filter(pamphlet => pamphlet.season == season)
    if printed.is_empty() { continue }
    <section class="shelf">
      <h3>
        if season == 0 { "Before the noise" } else { "Season {season}" }
      </h3>
      <ul>
        for at, pamphlet in printed key at { <Leaflet pamphlet={pamphlet}/> }
      </ul>
    </section>
  }
}

view Leaflet(pamphlet: Pamphlet) {
  live excerpt = excerpt_of(pamphlet, state.game.academy)

  <li class="leaflet school-{pamphlet.school.name}">
    <Portrait scholar={pamphlet.author}/>
    <div>
      <cite>{@excerpt.title}</cite>
      <q>{@excerpt.quote}</q>
      <small>"{pamphlet.author.title}, " <b>{stance_of(pamphlet)}</b></small>
    </div>
  </li>
}
