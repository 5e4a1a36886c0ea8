// One poll.
import locale
import widgets/relative_time { RelativeTime }
import ../../share/ending { ending_of }
import ../../share/ranked_pairs { Outcome }
import ../../src/account
import ../../src/polls { ShownPoll }
import ../../src/voting { OwnBallot }
import ./ballot_card { BallotCard }
import ./chair_controls { AskAgainButton, ChairCard }
import ./layout { Layout }
import ./paper_views { OptionsCard, PaperHeading }
import ./poll_cards { ClosedBallotCard, RollCard, TiebreakCard, TurnoutCard }
import ./result_view { ResultView }
import ./tally { Tally }

view PollScreen(id: Text) at "/polls/{id}" in Layout {
  live poll = await Server.polls.one(id)
  live vote = await Server.voting.mine(id)
  live member_count = await Server.polls.member_count()
  live me = await Server.account.me()

  <PaperHeading asking={@poll.paper}><Standing poll={@poll}/></PaperHeading>
  if @poll.result is some(result) {
    <ClosedPoll poll={@poll} outcome={result.outcome} ballot={@vote.ballot}>
      if @me.role is :chair { <AskAgainButton poll={@poll}/> }
    </ClosedPoll>
  } else {
    <div class="with-aside">
      if @poll.roll?.has_me == false {
        <OptionsCard options={@poll.paper.options}>
          <p class="alert">
            "You can't vote in this one. Its roll was fixed when voting opened, and has only those who were in the club then."
          </p>
        </OptionsCard>
      } else {
        <BallotCard poll={@poll} vote={@vote}/>
      }
      <aside class="stack">
        <TurnoutCard poll={@poll} member_count={@member_count}/>
        if @me.role is :chair { <ChairCard poll={@poll}/> }
        <TiebreakCard poll={@poll}/>
      </aside>
    </div>
  }
}

view ClosedPoll(poll: ShownPoll, outcome: Outcome?, ballot: OwnBallot?, children: view()) {
  live names: List<Text> = poll.paper.options.map(option => option.name)

  match ending_of(outcome, poll.ballot_count) {
    :undecided => <div class="with-aside">
      <UndecidedCard ballot_count={poll.ballot_count} needed={poll.ballots_needed}>
        children()
      </UndecidedCard>
      <aside class="stack"><ClosedCards poll={poll} names={@names} ballot={ballot}/></aside>
    </div>
    :counted_with_none => <div class="card empty">
      <p>"Nobody voted, so there's no winner."</p> children()
    </div>
    :counted(counted) | :counted_with_too_few(counted) => <ResultView
      counted={Tally { names: @names, ballot_count: poll.ballot_count, outcome: counted }}
    >
      <ClosedCards poll={poll} names={@names} ballot={ballot}/>
      children()
    </ResultView>
  }
}

view ClosedCards(poll: ShownPoll, names: List<Text>, ballot: OwnBallot?) {
  if poll.roll is some(roll) { <RollCard poll={poll} roll={roll}/> }
  if poll.roll?.has_me != false {
    <ClosedBallotCard poll={poll} names={names} ballot={ballot}/>
  }
  <TiebreakCard poll={poll}/>
}

view UndecidedCard(ballot_count: Int, needed: Int, children: view()) {
  <section class="card empty">
    <h2>"Undecided"</h2>
    <p>
      "This poll closed with {ballot_count.with_noun("ballot", "ballots")}, and needed {needed} to be counted. So it has no winner, and no totals are published."
    </p>
    children()
  </section>
}

view Standing(poll: ShownPoll) {
  if poll.result is some(result) {
    <span class="badge">"Closed"</span>
    <span>
      "{locale.date_time(result.closed_at)} · {poll.ballot_count.with_noun("ballot", "ballots")}"
    </span>
  } else {
    <span class="badge success">"Open"</span>
    if poll.closes_at is some(deadline) {
      <span>"Closes " <RelativeTime at={deadline}/> " · {locale.date_time(deadline)}"</span>
    } else {
      <span>"Until a chair closes it"</span>
    }
  }
}
