// The predictions that follow from one claim or patch, each marked with what has become of it.
import ../rules/fate { Fate }
import ../rules/findings { Finding }
import ../rules/theory { Theory }

table note_on(fate: Fate) -> Str {
  :untested  => ""
  :confirmed => "✓"
  :refuted   => "✗"
  :excused   => "✗ excused"
  :overruled => "overruled"
}

pub view Consequences(findings: List<Finding>, theory: Theory, facts: List<Finding>) {
  <ul class="consequences">
    for finding in findings key finding.name {
      fate = Fate.of(finding, theory, facts)
      <li class="fate-{fate.name}" class.of-the-day={finding.question.is_about_the_day()}>
        <span>{finding.text}</span>
        if fate != :untested { " " <b>{note_on(fate)}</b> }
      </li>
    }
  </ul>
}
