// The mail that tells someone that there's news. It gives no details, which are behind the sign-in.
import error
import json { Json }
import smtp
import server/backend { Tx }
import server/jobs
import server/mail
import ./account_mail
import ./roles
import ./state { database, State }

pub type News = marked | contested | decided | canceled

table subject(news: News) -> Str {
  :marked    => "There's a new mark on your record"
  :contested => "A driver has contested a mark"
  :decided   => "Your contest has been decided"
  :canceled  => "There's a decision on your record"
}

fn body(news: News, site_url: Href) -> Text {
  link: Href = if news is :contested { "{site_url}/contests" } else { "{site_url}/record" }
  advice = match news {
    :marked => "You can read it, and contest it, on your record. If it isn't there, the clerk has taken it back."
    :contested => "The mark counts until a manager decides."
    :decided | :canceled => "The site manager's decision is on your record."
  }

  "{advice}\n\n{link}\n"
}

data Notice { account_id: Text, news: News }
Notice is Json { is_saved = true }

data Notices {}

Notices is jobs.Queue {
  name = "notices"
  Value = Notice
}

pub fn tell_driver(db: State, edit tx: Tx, driver_id: Str, news: News) {
  if db.account_of(driver_id) is some(account_id) { tell(edit tx, account_id, news) }
}

pub fn tell_managers(edit tx: Tx, news: News) {
  managers = tx.members.list().items.filter(member => roles.is_manager(member.role))
  for manager in managers { tell(edit tx, manager.id, news) }
}

fn tell(edit tx: Tx, account_id: Str, news: News) {
  Notices {}.add(edit tx, account_id, Notice { account_id, news })
}

// This runs until the server stops. account_mail.stet logs what's wrong with the settings.
pub fn send_queued() {
  (mailer, site_url) = account_mail.read_settings() catch _ { return }
  with mail.Transport = mailer.relay {
    Notices {}.run_calls(database, :one_peer, job => send(mailer.sender, site_url, job))
  }
}

fn send(sender: smtp.Address, site_url: Href, job: jobs.Job<Notice>) {
  member = database.members().get(job.value.account_id) else return

  // Until an invitation has been accepted, its address may be a stranger's.
  if member.invited or member.disabled { return }

  address =
    smtp.Address.parse_international(member.name) else fail jobs.give_up(error.other("bad address"))
  message = smtp.Mail {
    sender: smtp.Mailbox { name: "Quarry scale", address: sender },
    to: [smtp.Mailbox { name: "", address }],
    subject: subject(job.value.news),
    text: body(job.value.news, site_url),
  }

  jobs.require_sent(mail.try_send(job.idempotency_key, message))
}
