// A count's winner, its order, and the victories behind them.
import icons { Icon }
import widgets/tabs
import ./matchups { Matchups }
import ./pair_grid { PairGrid }
import ./replay { Replay }
import ./tally { Tally }

table Evidence | label: Str {
  matchups     | "Head to head"
  replay       | "Step by step"
  grid         | "Every pair"
}

// `children` is drawn under the order.
pub view ResultView(counted: Tally, children: view()) {
  var picked: Size? = none
  var evidence = Evidence.matchups
  live in_focus = @picked else counted.winner()

  fn explain(option: Size) {
    (@picked, @evidence) = (option, :matchups)
    Window.focus("matchups")  // On a phone, that's below the order and out of sight.
  }

  <div class="result">
    <div class="winner">
      <Icon name={icons.trophy}/>
      <div>
        <small>"The winner"</small>
        <h2>{counted.names[counted.winner()]}</h2>
        <p>{counted.summary()}</p>
      </div>
    </div>
    <FinalOrder counted={counted} in_focus={@in_focus} on.pick={explain(value)}/>
    <section class="card stack evidence">
      <tabs.Tabs
        id="evidence"
        aria-label="The victories"
        items={Evidence.all}
        selected={@evidence}
        on.select={@evidence = value}
      >
        view label(choice) { {choice.label} }
      </tabs.Tabs>
      <tabs.Panel id="evidence" class="stack">
        match @evidence {
          :matchups => <Matchups counted={counted} option={@in_focus}/>
          :replay => <Replay counted={counted}/>
          :grid => <PairGrid counted={counted}/>
        }
      </tabs.Panel>
    </section>
    <div class="stack">children()</div>
  </div>
}

view FinalOrder(counted: Tally, in_focus: Size, on.pick: Size) {
  <section class="card stack">
    <h2>"Final order"</h2>
    <ol class="final-order">
      for i, option in counted.outcome.order key option {
        name = counted.names[option]
        <li>
          <button
            class="plain"
            aria-label="Explain {name}"
            aria-pressed={option == in_focus}
            on.click={on.pick(option)}
          >
            <span class="place">"{i + 1}"</span>
            <span>
              <strong>{name}</strong><small class="muted">{counted.record(option)}</small>
            </span>
          </button>
        </li>
      }
    </ol>
    <small class="muted">"Pick an option to see how it did against each rival."</small>
  </section>
}
