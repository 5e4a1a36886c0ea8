// The parts of a paper, as a draft and a poll both show them.
import ../../share/paper { Option, Paper }

// `children` is a line about how the poll stands.
pub view PaperHeading(asking: Paper, children: view()) {
  <title>{asking.question}</title>
  <div class="paper-heading">
    <p class="row muted standing">
      if asking.is_formal() { <FormalBadge/> }
      children()
    </p>
    <h1>{asking.question}</h1>
    if not asking.details.is_blank() { <p class="lead">{asking.details}</p> }
  </div>
}

pub view FormalBadge() { <span class="badge primary">"Formal vote"</span> }

// For someone who can't rank them. `children` is drawn above the list.
pub view OptionsCard(options: List<Option>, children: view()) {
  <section class="card stack">
    <h2>"Options"</h2>
    children()
    <ul class="list">
      for option in options { <li><OptionLabel option={option}/></li> }
    </ul>
  </section>
}

pub view OptionLabel(option: Option) {
  <span class="option-label">
    <strong>{option.name}</strong>
    if not option.note.is_blank() { <small class="muted">{option.note}</small> }
  </span>
}
