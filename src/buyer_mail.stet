// Mails buyers when a zipper that they've saved is withdrawn, or its last order date changes.
import error
import json { Json }
import smtp
import time
import server/backend { Tx }
import server/jobs
import server/mail
import server/members
import ../share/catalog { Catalog }
import ../share/dates { day_text, notice_for, Upcoming }
import ../share/rows { Combination }
import ./access
import ./mail_settings { Mailer }
import ./state { database, SavedZipper, State }

// All that's been promised to buyers at some moment.
pub data Offer { in_force: Catalog, upcoming: Upcoming? }

pub fn offer_at(db: State, now: Moment) -> Offer {
  Offer { in_force: db.table_in_force(now), upcoming: db.upcoming(now) }
}

type Terms = unavailable | until(time.Date) | open_ended

fn Offer.terms(self, zipper: Combination) -> Terms {
  if not @in_force.offers(zipper) { return :unavailable }
  if notice_for(zipper, true, @upcoming) is some(:last_order(day)) {
    :until(day)
  } else {
    :open_ended
  }
}

fn is_affected(zipper: Combination, before: Offer, after: Offer) -> Bool {
  spec was_offered = before.in_force.offers(zipper)
  spec is_offered = after.in_force.offers(zipper)

  // It's withdrawn, or its last order date is set, moved or lifted.
  claim result
    == (was_offered
      and (not is_offered
        or notice_for(zipper, true, before.upcoming) != notice_for(zipper, true, after.upcoming)))

  earlier = before.terms(zipper)
  earlier is not :unavailable and earlier != after.terms(zipper)
}

// The words are only written when it's sent, so a mail that was held up is never out of date.
pub data News { buyer_id: Text, order_codes: List<Text> }

News is Json { is_saved = true }

data Outbox {}

Outbox is jobs.Queue {
  name = "buyer_mail"
  Value = News
}

// Call this in the change that has just altered the offer. It tells its caller nothing.
pub fn queue(db: State, edit tx: Tx, before: Offer) {
  after = offer_at(db, tx.now)

  // Many buyers save the same zippers, and a table may have a thousand rows to look through.
  var known = Map<Combination, Bool>()
  for buyer_id in db.shortlists.all().keys() {
    if address_of(tx.members, buyer_id) is none { continue }
    var order_codes = List<Text>()
    for SavedZipper { combination, .. } in access.shortlist_to_mail(db, buyer_id).zippers {
      if not known.has(combination) { known[combination] = is_affected(combination, before, after) }
      if known.get(combination) == true { order_codes.push(combination.order_code()) }
    }

    if not order_codes.is_empty() {
      Outbox {}.add(edit tx, buyer_id, News { buyer_id, order_codes })
    }
  }
}

// A disabled account has none.
fn address_of(everyone: members.Members, id: Str) -> Text? {
  member = try everyone.get(id)
  if member.disabled { none } else { member.name }
}

fn paragraph(saved: SavedZipper, offer: Offer) -> Text {
  label = if saved.label.is_blank() { "" } else { ", “{saved.label}”" }
  holds = match offer.terms(saved.combination) {
    :until(day) => "Its last order date is {day_text(day)} (UTC)."
    :open_ended => "It can be ordered, and any last order date that it had is lifted."
    :unavailable => match notice_for(saved.combination, false, offer.upcoming) {
      some(:available_from(day)) =>
        "It has been withdrawn, and is available again from {day_text(day)} (UTC)."
      else => "It has been withdrawn, and can no longer be ordered."
    }
  }

  "{saved.combination.order_code()}{label}\n{holds}"
}

// A zipper that has been taken off the list since is left out.
pub fn paragraphs(db: State, now: Moment, news: News) -> List<Text> {
  offer = offer_at(db, now)
  access.shortlist_to_mail(db, news.buyer_id).zippers
    .filter(saved => news.order_codes.has(saved.combination.order_code()))
    .map(saved => paragraph(saved, offer))
}

fn send(mailer: Mailer, site_url: Href, job: jobs.Job<News>) {
  to = address_of(database.members(), job.value.buyer_id) else return
  listed = paragraphs(database.state(), Clock.now(), job.value)
  if listed.is_empty() { return }
  address = smtp.Address.parse_international(to) else fail error.other("a buyer's address is bad")
  link: Href = "{site_url}/saved"
  message = smtp.Mail {
    sender: smtp.Mailbox { name: "", address: mailer.sender },
    to: [smtp.Mailbox { name: "", address }],
    subject: "A change to your saved zippers",
    text: "{listed.join("\n\n")}\n\nSee your list, and the closest alternatives, at {link}\n",
  }

  // Whatever would change these words between two tries is told by a later mail, or by none.
  jobs.require_sent(mail.try_send_smtp(mailer.relay, job.idempotency_key, message))
}

// Sends the mail until the server stops. Without the settings, it waits for a start that has them,
// and `account_mail.send_links` logs what's wrong.
pub fn send_all() {
  (mailer, site_url) = (mail_settings.mailer(), mail_settings.site_url()) catch _ { return }

  // A buyer's mails go one at a time, so the last to arrive is the newest.
  options = jobs.Options { give_up: :not_ever, max_concurrent_per_owner: 1 }
  Outbox {}.run_calls(database, :one_peer, job => send(mailer, site_url, job), options: options)
}
