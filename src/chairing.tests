import test_tabs { css }
import unicode
import server/scenarios { anonymous }
import ../share/paper { paper_of }
import ./main { play }
import ./polls
import ./helpers/accounts { joined, new_member, signed_in }
import ./helpers/polling { add_draft, open_poll, outing }

with scenarios

test "members see a poll once a chair has opened it, and others never do" {
  play(() => {
    (chair, ann) = (signed_in("chair"), new_member("ann"))
    draft = add_draft(chair, outing())
    (opening, reading) = (Server.chairing.open(Seen.of(draft), none), Server.polls.one(draft.id))
    expect ann.send(reading) fails e and e.kind is :not_found
    expect ann.send(opening) fails e and e.kind is :forbidden

    chair.send(opening)
    expect ann.send(reading).paper == outing() and ann.send(reading).tiebreak == [0, 1, 2, 3]
    expect joined("mal").send(reading) fails e and e.kind is :forbidden
    expect anonymous().send(reading) fails e and e.kind is :signed_out
  })
}

test "a poll that has opened can't be edited, deleted or opened again for a new lot" {
  play(() => {
    chair = signed_in("chair")
    draft = ShownDraft { id: open_poll(chair, outing()), paper: outing() }
    change = calls.Edit.of(outing(), Paper { ..outing(), tiebreak_method: :by_lot })
    expect chair.send(Server.drafts.update(draft.id, change)) fails e and e.kind is :not_found
    expect chair.send(Server.drafts.delete(Seen.of(draft))) fails e and e.kind is :not_found
    expect chair.send(Server.chairing.open(Seen.of(draft), none)) fails e and e.kind is :not_found
  })
}

test "a draft isn't opened if it has changed since it was seen, or its closing time has passed" {
  play(() => {
    chair = signed_in("chair")
    draft = add_draft(chair, outing())
    stale = ShownDraft { ..draft, paper: Paper { ..outing(), question: "Where else?" } }
    expect chair.send(Server.chairing.open(Seen.of(stale), none)) fails e
      and e.code == "changed_elsewhere"
    expect chair.send(Server.chairing.open(Seen.of(draft), Clock.now() - 1s)) fails e
      and e.message == "That closing time has already passed. Choose a later one."
    expect chair.send(Server.drafts.list()) == [draft]
  })
}

const look_alike = "Two options have names that look the same. Edit the draft first."

test "a poll doesn't open with two names that differ only by a second space" {
  play(() => {
    expect open_poll(signed_in("chair"), paper_of("Pudding?", ["Ice cream", "Ice  cream"])) fails e
      and e.message == look_alike
  })
}

test "a poll doesn't open with two options that both read Ann" {
  play(() => {
    chair = signed_in("chair")
    for mark in ["\u{200c}", "\u{200d}", "\u{fe0f}", "\u{34f}", "\u{e0061}"] {
      twins: List<Text> = ["Ann{mark}", "A{mark}nn", "{mark}Ann"]
      for twin in twins {
        expect open_poll(chair, paper_of("Who?", ["Ann", twin])) fails e and e.message == look_alike
      }
    }
  })
}

test "a poll opens just if each option has a name that can be seen, and told from the others" {
  // These are a soft hyphen, a zero-width space, a direction mark and a word joiner.
  unseen: [Str] = ["\u{ad}", "\u{200b}", "\u{200e}", "\u{2060}"]
  play(() => {
    (chair, name) = (signed_in("chair"), "Ox tail")
    for mark in unseen {
      for at in 0..=name.size {
        marked: Text = "{name[..at]}{mark}{name[at..]}"
        twin = marked.replace(" ", [" ", "\u{a0}", " \t", "\n"][at % 4])
        expect open_poll(chair, paper_of("Soup?", [name, "Leek", twin])) fails e
          and e.message == look_alike
      }

      expect open_poll(chair, paper_of("Soup?", [name, mark])) fails e
        and e.message == "An option has a name that can't be seen. Edit the draft first."
    }

    // The flags of Scotland and Wales differ only by characters that are invisible by themselves.
    scotland = "\u{1f3f4}\u{e0067}\u{e0062}\u{e0073}\u{e0063}\u{e0074}\u{e007f}"
    wales = "\u{1f3f4}\u{e0067}\u{e0062}\u{e0077}\u{e006c}\u{e0073}\u{e007f}"
    expect open_poll(chair, paper_of("Soup?", [scotland, wales])) fails e
      and e.message == look_alike
    expect open_poll(chair, paper_of("Soup?", [
      name,
      "Oxtail",
      "Ox\ttails",
      "Oxtails",
      wales,
    ])) succeeds
  })
}

test "names that can be told apart open, and are shown as they were typed" with test_tabs {
  play(() => {
    names: List<Text> = ["Ann", "Ánn", "👩\u{200d}💻 Coders", "❤\u{fe0f} Hearts"]
    chair = signed_in("chair")
    asking = Paper { ..paper_of("Who?", names.map(name => name[..])), tiebreak_method: :as_listed }
    tab = chair.open_tab("/polls/{open_poll(chair, asking)}")
    expect tab.texts(css(".option-label strong")) == names
      and tab.texts(css(".tiebreak li")) == names
  })
}

// Unicode's own list, and the controls, annotation marks and blank that it leaves off that.
fn every_invisible_character() -> List<Text> {
  ignorable =
    (unicode.property_ranges("Default_Ignorable_Code_Point") else panic("it's a property"))
  others: List<Int> = [0, 8, 0xe, 0x1f, 0x7f, 0x84, 0x86, 0x9f, 0x2800, 0x2800, 0xfff9, 0xfffc]
  var found = List<Text>()
  for range in (ignorable + others).chunks(2) {
    for code in range[0]..=range[1] { found.push("{Char.of(code) else panic("it's a character")}") }
  }

  found
}

// The second space and U+200B are there since a draft couldn't even be saved with only U+FEFF.
test "no invisible character tells two names apart, wherever it stands" {
  set_time_limit(120s)
  name: [Str] = ["A", "\u{301}", "n", " ", "👩", "💻", "ש"]
  for mark in every_invisible_character() {
    for at in 0..=name.size {
      twin: Text = "{name[..at].join("")}{mark}{name[at..].join("")}"
      expect check_is_legible(paper_of("Who?", ["Án  👩💻ש", twin])) fails e
        and e.message == look_alike
    }

    expect check_is_legible(paper_of("Who?", ["Ann", "{mark}\u{200b} {mark}"])) fails _
  }
}

test "polls that are to have a lot drawn don't all open with the same tiebreak" {
  play(() => {
    (chair, by_lot) = (signed_in("chair"), Paper { ..outing(), tiebreak_method: :by_lot })
    drawn = List.filled_by(12, _ => chair.send(Server.polls.one(open_poll(chair, by_lot))).tiebreak)
    expect Set.of(drawn).size > 1
  })
}

test "a lot gives each order about as often as the others" {
  var times_drawn = Map<List<Size>, Int>()
  by_lot = Paper { ..outing(), tiebreak_method: :by_lot }
  for _ in 0..24_000 { times_drawn.get_or_insert(choose_tiebreak(by_lot), 0) += 1 }
  expect times_drawn.size == 24 and times_drawn.all((_, times) => 800 < times < 1_200)
}
