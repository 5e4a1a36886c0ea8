// How the count works, with examples that run the same code as a real poll. Anyone may read it.
import ../../share/ranked_pairs
import ../../share/ranking { Ranking }
import ../../share/turnout { min_ballots }
import ../../share/victories { current_rule }
import ./layout { Layout }
import ./result_view { ResultView }
import ./tally { Tally }

table Example | label: Str {
  split_vote  | "A split vote"
  going_round | "A loop"
}

// Members who all cast the same ballot.
data Camp { ballot: Text, places: Ranking, voters: Int }

const dinners: List<Text> = ["Pizza", "Pasta", "Oysters"]

fn Example.camps(self) -> List<Camp> {
  match self {
    :split_vote => [
      Camp { ballot: "Oysters, then Pizza, then Pasta", places: [2, 3, 1], voters: 4 },
      Camp { ballot: "Pizza, then Pasta", places: [1, 2, none], voters: 3 },
      Camp { ballot: "Pasta, then Pizza", places: [2, 1, none], voters: 3 },
    ]
    :going_round => [
      Camp { ballot: "Pasta, then Oysters", places: [none, 1, 2], voters: 4 },
      Camp { ballot: "Oysters, then Pizza", places: [2, none, 1], voters: 3 },
      Camp { ballot: "Pizza, then Pasta", places: [1, 2, none], voters: 2 },
    ]
  }
}

view MethodScreen() at "/how-it-works" in Layout {
  var example = Example.split_vote

  <title>"How it works"</title>
  <h1>"How it works"</h1>
  <div class="columns stages">
    <Stage number={1} heading="Rank in private">
      "Put the options in order, and tie any that you like equally. Those that you leave out count as last. You can change your ballot until the poll closes. With fewer than {min_ballots} ballots, it ends undecided."
    </Stage>
    <Stage number={2} heading="Compare every pair">
      "Of any two options, the one that more members put higher wins. An option that beats every other in this way always wins the poll."
    </Stage>
    <Stage number={3} heading="Lock in the victories">
      "They're taken from the widest margin down, and one that would form a loop is skipped. Equal ones follow a tiebreak that's fixed before voting opens."
    </Stage>
  </div>
  <section class="stack">
    <div class="row">
      <h2>"Try it: what's for the club dinner?"</h2>
      <div class="segmented end">
        for choice in Example.all {
          <button aria-pressed={choice == @example} on.click={@example = choice}>
            {choice.label}
          </button>
        }
      </div>
    </div>
    <Experiment key={@example} example={@example}/>
  </section>
}

view Stage(number: Int, heading: Str, children: view()) {
  <div class="card stack">
    <h2 class="row"><span class="place">"{number}"</span>{heading}</h2>
    <p>children()</p>
  </div>
}

view Experiment(example: Example) {
  var camps = example.camps()
  live rankings = @camps.flat_map(camp => List.filled(camp.voters, camp.places))
  live outcome = ranked_pairs.count(@rankings, [0, 1, 2], current_rule)
  live show_of_hands: List<Text> = List.filled_by(dinners.size, option => {
    "{dinners[option]} {@rankings.count(places => places[option] == 1)}"
  })

  <div class="card stack">
    <div class="columns camps">
      for i, camp in @camps key i {
        <label>
          <span>
            <strong>"{camp.voters.with_noun("ballot", "ballots")}: "</strong>{camp.ballot}
          </span>
          <input
            type="range"
            aria-label={camp.ballot}
            min="1"
            max="9"
            data-never-store=""
            value={edit @camps[i].voters}
          />
        </label>
      }
    </div>
    <p class="muted">"A show of hands would give {@show_of_hands.join(", ")}."</p>
  </div>
  <ResultView counted={Tally { names: dinners, ballot_count: @rankings.size, outcome: @outcome }}>
    <small class="muted">"This example's tiebreak is {dinners.join(", then ")}."</small>
  </ResultView>
}
