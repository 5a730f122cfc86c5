// Emails each message too, since a student who has booked has no reason to open the app again.
import error
import json { Json }
import smtp
import server/jobs
import server/mail
import server/saved_state { Tx }
import ./mail_settings
import ./state { Message, database }

data Letter { address: Text, text: Text }

Letter is Json { is_saved = true }

data Letters {}

Letters is jobs.Queue {
  name = "letters"
  Value = Letter
}

// Each change saves the whole of a waiting letter again, so it stops growing at about 100 messages.
const max_letter_bytes = 16_000

// The letter is saved with the change that causes it, and is tried for three days.
pub fn queue(edit tx: Tx, student_id: Str, message: Message) {
  member = tx.members.get(student_id) else return
  if member.disabled { return }
  text: Text = "{take_unsent(edit tx, student_id)}{message.course}\n\n{message.text}"
  Letters {}.add(edit tx, student_id, Letter { address: member.name, text })
}

// Letters are retried in any order, so old news could arrive last. A new letter therefore replaces
// one that's still waiting, and begins with its text.
fn take_unsent(edit tx: Tx, student_id: Str) -> Text {
  // After a rollback, a letter that this build can't read waits for the build that can.
  waiting = Letters {}.first_for(tx, student_id) catch _ { none }
  job = waiting else return ""
  if job.value.text.size > max_letter_bytes { return "" }

  Letters {}.cancel(edit tx, job)
  "{job.value.text}\n\n"
}

// Runs until the server stops.
pub fn send_letters() {
  Letters {}.run_calls(database, :one_peer, send, options: jobs.Options {
    max_concurrent_per_owner: 1,
  })
}

fn send(job: jobs.Job<Letter>) {
  mailer = mail_settings.mailer()
  address = smtp.Address.parse_international(job.value.address)
    else fail jobs.give_up(error.other("a student's address isn't valid"))
  email = smtp.Mail {
    sender: smtp.Mailbox { name: "Office Hours", address: mailer.sender },
    to: [smtp.Mailbox { name: "", address }],
    subject: "A change to your office hours",
    text: "{job.value.text}\n\nSee your visits as they stand now at {mail_settings.site_url()}\n",
  }

  with mail.Transport = mailer.relay {
    jobs.require_sent(mail.try_send(job.idempotency_key, email))
  }
}
