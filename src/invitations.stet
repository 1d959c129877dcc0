// Mails a relative a link to the book. The link isn't a key: it's their address that lets them in.
import calls
import error
import json { Json }
import smtp
import server/backend { After, Tx, User }
import server/jobs
import server/mail
import ./access
import ./account
import ./account_mail
import ./book { most_relatives }
import ./state { database, State }

export mutation send(_user: User, relative_id: Text) -> After<Invitation, ()> {
  account_mail.check_can_send()
  After(Invitation { relative_id })
}

data Invitation { relative_id: Text }

Invitation is backend.Change {
  fn save(self, user: User, edit db: State, edit tx: Tx) {
    relative = access.own_book(db, user).relative(@relative_id)
    address = relative.address() else fail calls.invalid("Enter {relative.name}'s email first.")
    count_invitation(edit db, user.id, address, tx.now)
    Letters {}.add(edit tx, user.id, Letter { address, book_id: user.id })
  }
}

// Anyone can keep a book, so these limits stop one from being used to flood people with mail.
fn count_invitation(edit db: State, book_id: Str, address: Str, now: Moment) {
  for (_, earlier) in db.invitations.all().under(book_id).keys() {
    if db.invitations.get((book_id, earlier)) is some(sent) and now - sent >= 24h {
      db.invitations.remove((book_id, earlier))
    }
  }

  if db.invitations.has((book_id, address)) {
    fail calls.invalid("You've already sent them an invitation in the last day.")
  }

  if db.invitations.count_under(book_id) >= most_relatives {
    fail calls.invalid("That's as many invitations as you can send in a day.")
  }

  db.invitations.insert((book_id, address), now)
}

// A letter may wait for days, so its words are only chosen as it's sent.
data Letter { address: Text, book_id: Text }

Letter is Json {
  is_saved = true

  // Letters once held their greeting. Any that are still waiting have to be read without it.
  removed = ["greeting"]
}

data Letters {}

Letters is jobs.Queue {
  name = "invitations"
  Value = Letter
}

// Sends the invitations until the server stops. One that fails is tried again later.
pub fn send_letters() {
  (mailer, site_url) = account_mail.read_settings() catch _ { return }
  Letters {}.run_calls(database, :one_peer, job => {
    greeting = greeting_for(database.state(), job.value) else return
    message = compose(job.value, greeting, mailer.sender, site_url)
    jobs.require_sent(mail.try_send_smtp(mailer.relay, job.idempotency_key, message))
  })
}

// Returns none if the book has been taken back from that address, or put away by its reader. That
// isn't looked at any sooner, so that the keeper's replies and limits can't give it away.
fn greeting_for(db: State, letter: Letter) -> Text? {
  claim every id: Text {
    if db.put_away.row((letter.book_id, id)) is not none
        and db.accounts.row(id)?.email == letter.address {
      result is none
    }
  }

  if is_put_away(db, letter) { return none }
  invitee = try access.invitee_at(db, letter.book_id, letter.address)
  keeper_name = account.name_of(db, letter.book_id)
  "Dear {invitee.name},\n\n{keeper_name} has a scrapbook for you, called “{invitee.cover.title}”."
}

fn is_put_away(db: State, letter: Letter) -> Bool {
  keys = db.put_away.all().under(letter.book_id).keys()
  keys.any(((_, account_id)) => db.accounts.get(account_id)?.email == letter.address)
}

fn compose(letter: Letter, greeting: Str, sender: smtp.Address, site_url: Href) -> smtp.Mail {
  address = smtp.Address.parse(letter.address) else fail jobs.give_up(error.other("bad address"))
  link: Href = "{site_url}/books/{letter.book_id}"
  smtp.Mail {
    sender: smtp.Mailbox { name: "", address: sender },
    to: [smtp.Mailbox { name: "", address }],
    subject: "A family scrapbook for you",
    text: "{greeting}\n\n{link}\n\nTo read it, sign in or create an account as {letter.address}.\n",
  }
}
