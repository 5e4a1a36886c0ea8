// Reads the mail that the server has sent.
import server/scenarios { Checkpoint, becomes_true, last_as_reply, wait }
import ./club { the_roll }

// Returns the code in the newest mail to them, which starts with that or with a link that ends in
// it.
pub fn mailed_code(name: Str, since: Checkpoint) -> Text {
  to_them: Text = "MAIL {name.lower_ascii()}@example.com"
  expect becomes_true(20s, () => not since.outgoing_calls(to_them).is_empty())
  line = copy last_as_reply(since.outgoing_calls(to_them)).body.lines()[0]
  Text(line.cut('#').1 else line)
}

// The code in each link that has been mailed to them.
pub fn codes_for(name: Str, since: Checkpoint) -> List<Text> {
  since.outgoing_calls("MAIL {name}@example.com")
    .filter_map(mail => mail.body.lines()[0].cut_text("/reset#").1.map(code => Text(code)))
}

// Whom mail about a poll has gone to, once for each mail.
pub fn recipients(since: Checkpoint) -> List<Text> {
  mails = since.outgoing_calls("MAIL").filter(it => it.body.contains("/polls/"))
  mails.map(it => it.header("to").replace("@example.com", "")).sorted()
}

// Checks that just these people have each had one mail, all in the same words, and returns those.
pub fn mailed_to(since: Checkpoint, names: [Text] = the_roll) -> Text {
  wait(5s)
  mails = since.outgoing_calls("MAIL")
  expect recipients(since) == names and mails.all(it => it.body == mails[0].body)
  mails[0].body.replace("\r\n", "\n")
}
