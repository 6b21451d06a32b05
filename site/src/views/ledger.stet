// Every fact against every theory. It has no search or filter, so that no conflict can be hidden.
import fields
import extra/data_table
import ../rules/findings { Finding }
import ../rules/theory { School }
import ../state
import ../words/names { verdict_text }

data Entry { finding: Finding, season: Int, is_from_test: Bool }
Entry is fields.Fields

live academy = state.game.academy

pub view Ledger() {
  live entries = @academy.facts.reversed().map(fact => Entry {
    finding: fact.finding,
    season: fact.season,
    is_from_test: fact.is_from_test,
  })

  live columns = [data_table.column("finding", "Fact", sortable: false)]
    + School.all.map(school => data_table.column(school.name, school.title, has_data: false))
  live table = data_table.table(@entries, entry => entry.finding.name, @columns)

  <data_table.Table table={@table} label="Ledger" class="register pin-first">
    view cell(entry, field) {
      if School.from_name(field) is some(school) {
        <Judgment school={school} fact={entry.finding}/>
      } else {
        <span class="entry">
          <b>{entry.finding.text}</b>
          " "
          <small>
            "{if entry.is_from_test { "tested" } else { "seen" }} in season {entry.season}"
          </small>
        </span>
      }
    }
  </data_table.Table>
}

view Judgment(school: School, fact: Finding) {
  live theory = @academy.theory(school)
  live verdict = @theory.verdict(fact)

  <span class="judgment">
    <span class="theory narrow-only school-{school.name}">{school.title}</span>
    <span class="entry verdict-{@verdict.name}">
      <span class="mark">{verdict_text(@verdict)}</span>
      for error in @theory.errors(fact) key error.name { " " <small>"said {error.text}"</small> }
    </span>
  </span>
}
