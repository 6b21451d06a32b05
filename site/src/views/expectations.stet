// The count of what everyone expects, which is what decides the ending.
import ../rules/ending { voices, voices_for }
import ../rules/findings { Question }
import ../rules/forecast { Arrival, District, Signal }
import ../state

data Share { key name: Text, label: Text, count: Int }

live everyone = voices(state.game)

live arrivals = Arrival.all.map(arrival => Share {
  name: arrival.name,
  label: arrival.text,
  count: @everyone.count(voice => voice.arrival == arrival),
})

live places = District.all.map(district => Share {
  name: district.name,
  label: district.text,
  count: voices_for(state.game, district),
})

live greetings = Signal.all.map(signal => Share {
  name: signal.name,
  label: signal.name,
  count: @everyone.count(voice => voice.greeting == signal),
})

pub view Expectations() {
  <div class="expectations">
    <h2>"What everyone expects" <small>"12 wards and 7 scholars. It takes 10 to agree."</small></h2>
    <Count question={:arrival} shares={@arrivals}/>
    <Count question={:place} shares={@places}/>
    <Count question={:greeting} shares={@greetings}/>
  </div>
}

view Count(question: Question, shares: List<Share>) {
  live ranked = shares.filter(share => share.count > 0).sorted_by(share => -share.count)
  live undecided = @everyone.size - shares.sum(share => share.count)

  <div class="count count-{question.name}">
    <h3>{question.text}</h3>
    <div class="pips" aria-hidden="true">
      for share in @ranked {
        for pip in 0..share.count { <i class="for-{share.name}"></i> }
      }
      for pip in 0..@undecided { <i></i> }
    </div>
    <ul>
      for share in @ranked {
        <li class="for-{share.name}" class.agreed={2 * share.count > @everyone.size}>
          "{share.label} {share.count}"
        </li>
      }
      if @undecided > 0 { <li>"no idea {@undecided}"</li> }
    </ul>
  </div>
}
