// Each scholar's doubts about each theory, with the working shown.
import fields
import extra/data_table
import ../rules/scholars { Scholar }
import ../rules/theory { School }
import ../state
import ./portrait { Portrait }

data Chair { scholar: Scholar }
Chair is fields.Fields

live academy = state.game.academy

pub view Faculty() {
  live columns = [data_table.column("scholar", "Scholar", sortable: false)]
    + School.all.map(school => data_table.column(school.name, school.title, has_data: false))
  live table = data_table.table(
    Scholar.all.map(scholar => Chair { scholar }),
    chair => chair.scholar.name,
    @columns,
  )

  <p class="explanation">
    "After your decision, each scholar joins the theory that they doubt least. "
    <b>"Doubt = unexplained facts + patches + own words to eat,"</b>
    " each times how much they mind it. A conflict counts as two facts."
  </p>
  <data_table.Table table={@table} label="Doubts" class="register pin-first">
    view cell(chair, field) {
      if School.from_name(field) is some(school) {
        <Reckoning scholar={chair.scholar} school={school}/>
      } else {
        <Nameplate scholar={chair.scholar}/>
      }
    }
  </data_table.Table>
}

view Nameplate(scholar: Scholar) {
  <span class="nameplate">
    <Portrait scholar={scholar}/>
    <span class="entry">
      <b>{scholar.title}</b>
      " "
      <small>"facts ×{scholar.rigor}, patches ×{scholar.taste}, words ×{scholar.pride}"</small>
    </span>
  </span>
}

view Reckoning(scholar: Scholar, school: School) {
  live doubt = @academy.doubt(scholar, school)
  live is_held = @academy.side(scholar) == school
  live is_tempting = not @is_held and @academy.leaning(scholar) == school

  <span class="judgment">
    <span class="theory narrow-only school-{school.name}">{school.title}</span>
    <span
      class="entry reckoning school-{school.name}"
      class.held={@is_held}
      class.tempting={@is_tempting}
    >
      <b>{@doubt.total()}</b>
      if @is_held { " holds" } else if @is_tempting { " tempted" }
      " "
      <small>"{@doubt.facts} + {@doubt.patches} + {@doubt.words}"</small>
    </span>
  </span>
}
