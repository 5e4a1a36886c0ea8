// A count's winner, its order, and the victories behind them.
import icons { Icon }
import ./matchups { Matchups }
import ./tally { Tally }

// `children` is drawn under the order.
pub view ResultView(counted: Tally, children: view()) {
  var picked: Size? = none
  live in_focus = @picked else counted.winner()

  <div class="result">
    <div class="winner">
      <Icon name={icons.trophy}/>
      <div>
        <small>"The winner"</small>
        <h2>{counted.names[counted.winner()]}</h2>
        <p>{counted.summary()}</p>
      </div>
    </div>
    <FinalOrder counted={counted} in_focus={@in_focus} on.pick={@picked = value}/>
    <section class="card stack evidence"><Matchups counted={counted} option={@in_focus}/></section>
    <div class="stack">children()</div>
  </div>
}

view FinalOrder(counted: Tally, in_focus: Size, on.pick: Size) {
  <section class="card stack">
    <h2>"Final order"</h2>
    <ol class="final-order">
      for i, option in counted.outcome.order key option {
        name = counted.names[option]
        <li>
          <button
            class="plain"
            aria-label="Explain {name}"
            aria-pressed={option == in_focus}
            on.click={on.pick(option)}
          >
            <span class="place">"{i + 1}"</span>
            <span>
              <strong>{name}</strong><small class="muted">{counted.record(option)}</small>
            </span>
          </button>
        </li>
      }
    </ol>
    <small class="muted">"Pick an option to see how it did against each rival."</small>
  </section>
}
