import server/scenarios { Checkpoint, checkpoint, last_as_reply, wait }
import ./main { play }
import ./pace_notes { hand_over_notes, pin_note }
import ./pairs { Cast, admit_newest, formed_cast }
import ./runs { steady }

with scenarios

// Returns the lines of the one mail that this person has been sent.
pub fn only_mail(since: Checkpoint, name: Str) -> List<Text> {
  wait(20s)
  sent = since.outgoing_calls("MAIL {name}@example.com")
  expect sent.size == 1
  last_as_reply(sent).body.lines().filter(line => not line.is_blank()).map(line => Text(line))
}

test "each partner is mailed a link when it's their turn, and nothing more" {
  play(() => {
    Cast { id, org, nav, dri } = formed_cast()
    (link, before_admission) = ("https://app.example/rallies/{id}", checkpoint())
    admit_newest(id, org)
    expect only_mail(before_admission, "nav")
      == ["The road is ready for your notes, in Col de Turini.", link]

    pin_note(id, nav, 0, "go")
    hand_over_notes(id, nav)
    expect only_mail(before_admission, "dri")
      == ["Your pace notes have arrived, in Col de Turini.", link]

    before_run = checkpoint()
    _ = dri.send(Server.runs.commit(id, 1, steady))
    expect only_mail(before_run, "nav") == ["Your driver has finished, in Col de Turini.", link]
  })
}
