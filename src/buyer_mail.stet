// Mails buyers when a zipper that they've saved is withdrawn, or one of its dates changes.
import error
import json { Json }
import smtp
import server/backend { Tx }
import server/jobs
import server/mail
import server/members
import ../share/dates { day_text }
import ../share/offer { Offer, Terms, terms_for }
import ../share/rows { Combination }
import ./access
import ./mail_settings { Mailer }
import ./state { database, SavedZipper, State }

// What a change has disturbed: that a zipper was on offer, or that it was coming.
type Effect = nothing | on_offered | on_awaited

fn effect_on(zipper: Combination, before: Offer, after: Offer) -> Effect {
  spec was_offered = before.in_force.offers(zipper)
  spec is_offered = after.in_force.offers(zipper)

  // It's withdrawn, or its last order date is set, moved or lifted.
  claim (result is :on_offered)
    == (was_offered
      and (not is_offered
        or terms_for(zipper, true, before.upcoming) != terms_for(zipper, true, after.upcoming)))

  // It had an "available from" date, and now has another or none.
  claim (result is :on_awaited)
    == (terms_for(zipper, was_offered, before.upcoming) is :coming(day)
      and terms_for(zipper, is_offered, after.upcoming) != :coming(day))

  earlier = before.terms(zipper)
  if earlier is :unavailable or earlier == after.terms(zipper) { return :nothing }
  if earlier is :coming(_) { :on_awaited } else { :on_offered }
}

// The words are only written when it's sent, so a mail that was held up is never out of date.
// `order_codes` were on offer before the change, and `awaited_codes` were coming.
pub data News { buyer_id: Text, order_codes: List<Text>, awaited_codes: List<Text> = [] }

News is Json { is_saved = true }

data Outbox {}

Outbox is jobs.Queue {
  name = "buyer_mail"
  Value = News
}

fn post(edit tx: Tx, news: News) { Outbox {}.add(edit tx, news.buyer_id, news) }

// Call this in the change that has just altered the offer. It tells its caller nothing.
pub fn queue(db: State, edit tx: Tx, before: Offer) {
  // No buyer's mail is queued twice.
  claim before post(_, news) {
    every post(_, earlier) returned _ { earlier.buyer_id != news.buyer_id }
  }

  after = db.offer_at(tx.now)

  // Many buyers save the same zippers, and a table may have a thousand rows to look through.
  var known = Map<Combination, Effect>()
  for buyer_id in db.shortlists.all().keys() {
    if address_of(tx.members, buyer_id) is none { continue }
    var news = News { buyer_id, order_codes: [] }
    for SavedZipper { combination, .. } in access.shortlist_to_mail(db, buyer_id).zippers {
      if not known.has(combination) { known[combination] = effect_on(combination, before, after) }
      match known.get(combination) else never {
        :nothing => {}
        :on_offered => news.order_codes.push(combination.order_code())
        :on_awaited => news.awaited_codes.push(combination.order_code())
      }
    }

    if news.order_codes.size + news.awaited_codes.size > 0 { post(edit tx, news) }
  }
}

// A disabled account has none.
fn address_of(everyone: members.Members, id: Str) -> Text? {
  member = try everyone.get(id)
  if member.disabled { none } else { member.name }
}

fn words_for_offered(terms: Terms) -> Text {
  match terms {
    :going(day) => "Its last order date is {day_text(day)} (UTC)."
    :on_offer => "It can be ordered, and any last order date that it had is lifted."
    :coming(day) => "It has been withdrawn, and is available again from {day_text(day)} (UTC)."
    :unavailable => "It has been withdrawn, and can no longer be ordered."
  }
}

fn words_for_awaited(terms: Terms) -> Text {
  match terms {
    :going(day) => "It can be ordered now, and its last order date is {day_text(day)} (UTC)."
    :on_offer => "It can be ordered now."
    :coming(day) => "It will be available from {day_text(day)} (UTC)."
    :unavailable => "It's no longer coming."
  }
}

fn paragraph(saved: SavedZipper, offer: Offer, news: News) -> Text? {
  order_code = saved.combination.order_code()
  holds = if news.order_codes.has(order_code) {
    words_for_offered(offer.terms(saved.combination))
  } else if news.awaited_codes.has(order_code) {
    words_for_awaited(offer.terms(saved.combination))
  } else {
    return none
  }

  label = if saved.label.is_blank() { "" } else { ", “{saved.label}”" }
  "{order_code}{label}\n{holds}"
}

// A zipper that has been taken off the list since is left out.
pub fn paragraphs(db: State, now: Moment, news: News) -> List<Text> {
  claim every words in result {
    any saved in access.shortlist_to_mail(db, news.buyer_id).zippers {
      words.starts_with(saved.combination.order_code())
    }
  }

  offer = db.offer_at(now)
  access.shortlist_to_mail(db, news.buyer_id).zippers
    .filter_map(saved => paragraph(saved, offer, news))
}

fn send(mailer: Mailer, site_url: Href, job: jobs.Job<News>) {
  to = address_of(database.members(), job.value.buyer_id) else return
  listed = paragraphs(database.state(), Clock.now(), job.value)
  if listed.is_empty() { return }
  address = smtp.Address.parse_international(to) else fail error.other("a buyer's address is bad")
  link: Href = "{site_url}/saved"
  message = smtp.Mail {
    sender: smtp.Mailbox { name: "", address: mailer.sender },
    to: [smtp.Mailbox { name: "", address }],
    subject: "A change to your saved zippers",
    text: "{listed.join("\n\n")}\n\nSee your list, and the closest alternatives, at {link}\n",
  }

  // Whatever would change these words between two tries is told by a later mail, or by none.
  jobs.require_sent(mail.try_send_smtp(mailer.relay, job.idempotency_key, message))
}

// Sends the mail until the server stops. Without the settings, it waits for a start that has them,
// and `account_mail.send_links` logs what's wrong.
pub fn send_all() {
  (mailer, site_url) = (mail_settings.mailer(), mail_settings.site_url()) catch _ { return }

  // A buyer's mails go one at a time, so the last to arrive is the newest.
  options = jobs.Options { give_up: :not_ever, max_concurrent_per_owner: 1 }
  Outbox {}.run_calls(database, :one_peer, job => send(mailer, site_url, job), options: options)
}
