// Reads the mail that someone has been sent since a point in a scene.
import server/scenarios { Checkpoint, becomes_true, last_as_reply, wait }

// Returns the text of the newest mail to them, or "".
pub fn last_mail(name: Str, since: Checkpoint) -> Text {
  wait(1m)
  mails = since.outgoing_calls("MAIL {name}@example.com")
  if mails.is_empty() { "" } else { last_as_reply(mails).body }
}

// The subject of each mail that has reached them, oldest first.
pub fn inbox(name: Str, since: Checkpoint) -> List<Text> {
  since.outgoing_calls("MAIL {name}@example.com").map(mail => mail.header("subject"))
}

// Returns the code that ends the link in the newest mail to them.
pub fn mailed_code(name: Str, since: Checkpoint) -> Text {
  to_them: Text = "MAIL {name.lower_ascii()}@example.com"
  expect becomes_true(20s, () => not since.outgoing_calls(to_them).is_empty())
  line = copy last_as_reply(since.outgoing_calls(to_them)).body.lines()[0]
  Text(line.cut('#').1 else panic("its first line isn't the link"))
}
