// The mail that tells a partner that it's their turn. It has a link, and never the road, the notes
// or a time.
import error
import json { Json }
import smtp
import server/backend { Tx }
import server/jobs
import server/mail
import ../share/terms { StageNumber }
import ./mail_settings { Mailer }
import ./state { Pair, database }

// The last two take the place of `driven` when the seats change for the next stage.
pub type News = admitted | handed_over | driven | drives_next | navigates_next

data Letter { to: Text, rally_id: Text, news: News, stage: StageNumber = 1 }

Letter is Json { is_saved = true }

data Letters {}

Letters is jobs.Queue {
  name = "letters"
  Value = Letter
}

// Call this in the change that moves a pair on, so that a crash can't lose the mail. `pair` is as
// it was before that.
pub fn tell_partner(edit tx: Tx, rally_id: Str, pair: Pair, news: News) {
  stage = pair.stage
  is_for_driver = news is :handed_over | :navigates_next
  partner = if is_for_driver { pair.driver_on(stage) } else { pair.navigator_on(stage) }
  to = partner else panic("an admitted pair is full")
  Letters {}.add(edit tx, to, Letter { to, rally_id, news, stage })
}

// `was` is the pair before its run, and `now` is the pair after it.
pub fn tell_of_run(edit tx: Tx, rally_id: Str, was: Pair, now: Pair) {
  if now.driver_on(now.stage) == was.driver_on(was.stage) {
    return tell_partner(edit tx, rally_id, was, :driven)
  }

  tell_partner(edit tx, rally_id, was, :drives_next)
  tell_partner(edit tx, rally_id, was, :navigates_next)
}

// Sends the letters until the server stops. account_mail.stet logs what's wrong with the settings.
pub fn send_letters() {
  (mailer, site_url) = (mail_settings.mailer(), mail_settings.site_url()) catch _ { return }
  Letters {}.run_calls(
    database,
    :one_peer,
    job => send(mailer, site_url, job.value, job.idempotency_key),
  )
}

// If this fails, it's called again later.
fn send(mailer: Mailer, site_url: Href, letter: Letter, key: Str) {
  member = database.members().get(letter.to) else return
  rally = database.state().rallies.get(letter.rally_id) else return
  if member.disabled { return }

  address = smtp.Address.parse_international(member.name)
    else fail jobs.give_up(error.other("a member's address can't be mailed"))
  link: Href = "{site_url}/rallies/{letter.rally_id}"
  subject = subject_of(letter, rally.stages.size)
  message = smtp.Mail {
    sender: smtp.Mailbox { name: "Pace Notes by Post", address: mailer.sender },
    to: [smtp.Mailbox { name: "", address }],
    subject,
    text: "{subject}, in {rally.title}.\n\n{link}\n",
  }

  with mail.Transport = mailer.relay { jobs.require_sent(mail.try_send(key, message)) }
}

fn subject_of(letter: Letter, stage_count: Int) -> Text {
  stage = letter.stage
  match letter.news {
    :admitted if stage_count == 1 => "The road is ready for your notes"
    :handed_over if stage_count == 1 => "Your pace notes have arrived"
    :driven if stage_count == 1 => "Your driver has finished"
    :admitted => "Stage {stage}'s road is ready for your notes"
    :handed_over => "Your pace notes for stage {stage} have arrived"
    :driven if stage < stage_count =>
      "Stage {stage} is driven, and stage {stage + 1}'s road is ready for your notes"
    :driven => "Stage {stage} is driven, and your pair has finished"
    :drives_next => "Stage {stage} is driven, and you drive stage {stage + 1}"
    :navigates_next => "Stage {stage + 1}'s road is ready for your notes"
  }
}
