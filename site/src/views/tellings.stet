// The tellings of this drill, to choose from. Each is replayed to learn its ending, so they're
// shown a page at a time.
import extra/data_table/pagination { Pagination }
import ../looking
import ../rules/telling { Telling }
import ../state
import ../words/entries { ending_text, telling_title }

const page_size = 10

pub view Tellings() {
  var turned_to: Int? = none
  live tellings = state.save.tellings()
  live page_count = @tellings.size.ceil_div(page_size)
  live chosen_page = 1 + (@tellings.find(looking.chosen) else 0) / page_size
  live page = min(@turned_to else @chosen_page, @page_count)

  <fieldset class="tellings">
    <legend>"Tellings"</legend>
    for at in (@page - 1) * page_size..min(@page * page_size, @tellings.size) {
      <Choice telling={@tellings[at]} first={@tellings[0]}/>
    }
    if @page_count > 1 {
      <Pagination
        label="Pages of tellings"
        page={@page}
        page_count={@page_count}
        on.change={@turned_to = value}
      />
    }
  </fieldset>
}

view Choice(telling: Telling, first: Telling) {
  <label class="telling">
    <input
      type="radio"
      name="telling"
      checked={telling == looking.chosen}
      on.change={looking.choose(telling)}
    />
    <span>
      <b>{telling_title(telling)}</b>
      if telling.number is not none { " " <cite>{ending_text(telling)}</cite> }
      if telling.differs_from(first) is some(season) {
        " " <small>"differs from season {season}"</small>
      }
    </span>
  </label>
}
