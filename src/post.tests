import server/scenarios { checkpoint, wait }
import ./helpers {
  Cast, admit_newest, brief, hand_over_notes, new_cast, offer_swap, only_mail, p_and_q, pin_note,
  play_stage, reversed, steady, swap, three_stages,
}
import ./main { play }
import ./runs

with scenarios

test "each partner is mailed a link when it's their turn, and nothing more" {
  play(() => {
    Cast { id, org, nav, dri } = new_cast(:forming)
    (link, before_admission) = ("https://app.example/rallies/{id}", checkpoint())
    admit_newest(id, org)
    expect only_mail(before_admission, "nav")
      == ["The road is ready for your notes, in Col de Turini.", link]

    pin_note(id, nav, 0, "go")
    hand_over_notes(id, nav)
    expect only_mail(before_admission, "dri")
      == ["Your pace notes have arrived, in Col de Turini.", link]

    before_run = checkpoint()
    _ = dri.send(Server.runs.commit(id, 1, steady))
    expect only_mail(before_run, "nav") == ["Your driver has finished, in Col de Turini.", link]
  })
}

test "each mail names its stage, and the one after a run says when the next road is ready" {
  play(() => {
    cast = new_cast(:forming, three_stages())
    Cast { id, org, .. } = cast
    (link, before_admission) = ("https://app.example/rallies/{id}", checkpoint())
    admit_newest(id, org)
    expect only_mail(before_admission, "nav")
      == ["Stage 1's road is ready for your notes, in Col de Turini.", link]

    for (stage, sections, news) in [
      (1, 1, "Stage 1 is driven, and stage 2's road is ready for your notes"),
      (2, 2, "Stage 2 is driven, and stage 3's road is ready for your notes"),
      (3, 1, "Stage 3 is driven, and your pair has finished"),
    ] {
      before_stage = checkpoint()
      play_stage(cast, stage, steady[..sections].list())
      expect only_mail(before_stage, "dri")
        == ["Your pace notes for stage {stage} have arrived, in Col de Turini.", link]
      expect only_mail(before_stage, "nav") == ["{news}, in Col de Turini.", link]
    }
  })
}

// Returns the subject of each mail that P and Q are sent because of `act`.
fn mails_from(act: fn()) -> List<Text> {
  wait(20s)
  since = checkpoint()
  act()
  wait(20s)
  ["p", "q"]
    .filter(name => not since.outgoing_calls("MAIL {name}@example.com").is_empty())
    .map(name => "{name}: {only_mail(since, name)[0].replace(", in Col de Turini.", "")}")
}

fn mails_from_run(cast: Cast, stage: StageNumber) -> List<Text> {
  plan = steady[..if stage == 2 { 2 } else { 1 }].list()
  mails_from(() => { _ = cast.dri.send(Server.runs.commit(cast.id, stage, plan)) })
}

test "a run sends two mails when the seats change after it, and a swap sends none" {
  play(() => {
    cast = p_and_q()
    expect mails_from(() => swap(cast, 2)).is_empty()
    expect mails_from(() => offer_swap(cast.id, cast.nav, 3)).is_empty()
    brief(cast, 1)
    expect mails_from_run(cast, 1) == [
      "p: Stage 1 is driven, and you drive stage 2",
      "q: Stage 2's road is ready for your notes",
    ]
    expect mails_from(() => brief(reversed(cast), 2))
      == ["p: Your pace notes for stage 2 have arrived"]
    expect mails_from_run(reversed(cast), 2) == [
      "p: Stage 3's road is ready for your notes",
      "q: Stage 2 is driven, and you drive stage 3",
    ]
    expect mails_from(() => brief(cast, 3)) == ["q: Your pace notes for stage 3 have arrived"]
    expect mails_from_run(cast, 3) == ["p: Stage 3 is driven, and your pair has finished"]
  })
}

test "a run sends one mail when the seats stay swapped, or the pair has finished" {
  play(() => {
    cast = p_and_q()
    for stage in [2, 3] { swap(cast, stage) }
    play_stage(cast, 1, [100])
    brief(reversed(cast), 2)
    expect mails_from_run(reversed(cast), 2)
      == ["q: Stage 2 is driven, and stage 3's road is ready for your notes"]
    brief(reversed(cast), 3)
    expect mails_from_run(reversed(cast), 3) == ["q: Stage 3 is driven, and your pair has finished"]
  })
}
