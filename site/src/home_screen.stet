// The first screen lists the club's polls.
import icons { Icon }
import locale
import widgets/relative_time { RelativeTime }
import ../../src/account
import ../../src/drafts
import ../../src/people
import ../../src/polls { ClosedEntry, OpenEntry }
import ./layout { Layout }
import ./paper_views { FormalBadge }

view HomeScreen() at "/" in Layout {
  live me = await Server.account.me()

  if @me.role is :waiting {
    <div class="empty">
      <Icon name={icons.hourglass}/>
      <h1>"You're nearly in"</h1>
      <p>"The club's polls will appear here as soon as a chair lets you in."</p>
    </div>
  } else {
    <Polls is_chair={@me.role is :chair}/>
  }
}

view Polls(is_chair: Bool) {
  live overview = Server.polls.overview()

  <header>
    <h1>"Polls"</h1>
    if is_chair {
      <a class="button primary" href="/new"><Icon name={icons.plus}/>"New poll"</a>
    }
  </header>
  if @overview is some(overview) {
    <div class="groups">
      if is_chair { <Newcomers/> }
      <section>
        <h2>"Open for voting"</h2>
        if overview.open.is_empty() {
          <p class="card empty">"There's nothing to vote on right now."</p>
        }
        for entry in overview.open { <OpenTile entry={entry}/> }
      </section>
      if is_chair { <Drafts/> }
      if not overview.closed.is_empty() {
        <section>
          <h2>"Results"</h2>
          for entry in overview.closed { <ClosedTile entry={entry}/> }
        </section>
      }
    </div>
  }
}

view Newcomers() {
  live waiting = Server.people.waiting_count()

  if @waiting is some(count) and count > 0 {
    <p class="alert primary">
      <a href="/people">"{count.with_noun("person is", "people are")} waiting to be let in"</a>
    </p>
  }
}

view OpenTile(entry: OpenEntry) {
  <a class="card tile open" href="/polls/{entry.id}">
    <h3>{entry.question}</h3>
    <small class="muted">
      if entry.is_formal { <FormalBadge/> " " }
      "{entry.option_count} options · {entry.ballot_count.with_noun("ballot", "ballots")}"
      if entry.closes_at is some(deadline) { " · closes " <RelativeTime at={deadline}/> }
    </small>
    if entry.has_my_ballot {
      <p class="success"><Icon name={icons.circle_check}/>"You've voted"</p>
    } else if entry.may_vote {
      <p class="primary"><Icon name={icons.vote}/>"Vote now"</p>
    } else {
      <p class="muted">"You aren't on its roll"</p>
    }
  </a>
}

view ClosedTile(entry: ClosedEntry) {
  <a class="card tile" href="/polls/{entry.id}">
    <h3>{entry.question}</h3>
    <small class="muted">
      if entry.is_formal { <FormalBadge/> " " }
      "{locale.moment_date(entry.closed_at)} · {entry.ballot_count.with_noun("ballot", "ballots")}"
    </small>
    match entry.ending {
      :won_by(name) => <p class="gold">
        <Icon name={icons.trophy}/>
        <span>
          {name}
          if entry.tiebreak_effect is some(effect) {
            " " <small class="muted">{effect.in_words}</small>
          }
        </span>
      </p>
      :undecided => <p class="muted">"Undecided"</p>
      :no_winner => <p class="muted">"No winner"</p>
    }
  </a>
}

view Drafts() {
  live unopened = Server.drafts.list()

  if @unopened is some(unopened) and not unopened.is_empty() {
    <section>
      <h2>"Drafts"</h2>
      for draft in unopened {
        <a class="card tile draft" href="/drafts/{draft.id}">
          <h3>{draft.paper.question}</h3>
          <small class="muted">
            if draft.paper.is_formal() { <FormalBadge/> " " }
            "{draft.paper.options.size} options · only chairs can see this"
          </small>
        </a>
      }
    </section>
  }
}
