// The rules, for a player.
import widgets/dialog
import ../rules/drill { last_season }
import ../rules/game { foresight_prize, stipend }

pub view Help(on.close) {
  <dialog.Dialog class="help" aria-label="How to play" on.close={on.close()}>
    // The focus would otherwise go to the hint, and scroll a small window past the rules.
    <h2 tabindex="-1" autofocus>"How to play"</h2>
    <p>
      "You lead the Academy. In {last_season} seasons the drill comes through, whatever anyone thinks. "
      "The ending depends on whether most of the city expects the right "
      <b>"thing"</b>
      ", in the right "
      <b>"place"</b>
      ", and knows how to "
      <b>"hail"</b>
      " it."
    </p>
    <h3>"Each season, choose one"</h3>
    <ul>
      <li>
        <b>"Endorse a theory,"</b>
        " or stand by yours. Its scholars sign their names to it, and an extra ward prepares for it. Nobody else may patch it until you abandon it for another."
      </li>
      <li>
        <b>"Attach an excuse"</b>
        " to any theory that can't explain a fact. It overrules older predictions and adds its own, which may change what the theory expects of the Day. A theory can use each excuse only once."
      </li>
      <li>
        <b>"Pay for a test,"</b>
        " which adds a fact for every theory to explain. You get {stipend} pearl a season, and {foresight_prize} more if your theory foresaw the news."
      </li>
    </ul>
    <h3>"Then everyone reacts"</h3>
    <ul>
      <li>
        "A troubled rival may patch itself. Each scholar weighs unexplained facts, patches and their own published words, and joins the theory that they doubt least."
      </li>
      <li>
        "One ward rebuilds for the theory with the most scholars, and one for yours. No ward is rebuilt twice in a season, so a job is dropped if no other ward needs it. A ward keeps what it expected when it was built, so news takes seasons to spread."
      </li>
    </ul>
    <h3>"The Chronicle"</h3>
    <ul>
      <li>
        "A " <b>"telling"</b>
        " is one play of a drill. The Chronicle has an entry for each season that you have decided, and a chart of the count."
      </li>
      <li>
        <b>"Look back"</b>
        " at any entry to see everything as it was that evening. Looking changes nothing."
      </li>
      <li>
        "Once a telling has reached its Day, the chart marks the right answers, and you can "
        <b>"decide again"</b>
        " from any season, against the same drill. Finished tellings are kept until you start a new game, but an unfinished one is discarded."
      </li>
      <li>
        <b>"Copy a link"</b>
        " to send a friend your drill. They play it from season 1, and the link carries none of your decisions or answers."
      </li>
    </ul>
    <details>
      <summary>"A hint"</summary>
      <p>
        "No theory begins with the whole truth. The two dearest tests find the place and the signal, but the city only learns them once your theory has an excuse for each result. Leave it time to rebuild."
      </p>
    </details>
    <footer><button class="primary" on.click={on.close()}>"To the Academy"</button></footer>
  </dialog.Dialog>
}
