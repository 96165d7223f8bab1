// What buyers are mailed about their saved zippers.
import calls { Edit }
import tasks
import server/scenarios { checkpoint, kill, set_peer, start, wait }
import ../account { joined, signed_in }
import ../draft
import ../editions
import ../main { play }
import ../people { id_of }
import ../publishing
import ../shortlist
import ../testing/setups { Cast, manager, with_sample_edition, with_waterproof_going }
import ../testing/steps {
  add_clash, announce, delete_choices, mail_to, previewed, publish_draft, save_zippers, standing_of,
  wait_until,
}
import ../testing/values { date, zipper }

with scenarios

const parka = "C5-WP-AL-NI, “Parka”"
const until_march = "Its last order date is 31 March 2027 (UTC)."
const lifted = "It can be ordered, and any last order date that it had is lifted."
const withdrawn = "It has been withdrawn, and can no longer be ordered."
const orderable = "It can be ordered now."
const not_coming = "It's no longer coming."
const from_may = "It will be available from 1 May 2027 (UTC)."

test "announcing mails just the buyers of what it drops, and its start mails nobody" {
  play(() => {
    (Cast { mia, cy, .. }, since) = (with_waterproof_going(), checkpoint())
    announce(mia)
    save_zippers(cy, ["C5-HV-AL-NI"])
    wait(1m)
    expect mail_to("bo", since) == ["{parka} | {until_march}"]

    wait_until("2027-03-31T23:59:00Z")
    is_down = each(false, true)
    if is_down { kill() }
    wait(2m)
    if is_down { start([]) }
    wait(1h)
    expect since.outgoing_calls("MAIL").size == 1
  })
}

type Next = cancel | cut_short | put_off | same_date | keep_waterproof

test "whatever follows an announcement mails a buyer if it changes their date" {
  next = each(Next.all)
  play(() => {
    Cast { mia, cy, .. } = with_waterproof_going()
    announce(mia)
    save_zippers(cy, ["C5-HV-AL-NI"])
    wait_until("2027-03-10T09:00:00Z")
    since = checkpoint()
    add_clash(mia, "RD", "GM")
    match next {
      :cancel => mia.send(Server.publishing.cancel(2))
      :cut_short => _ = mia.send(Server.publishing.publish(previewed(mia), "", none, true))
      :put_off => announce(mia, "2027-05-01")
      :same_date => announce(mia)
      :keep_waterproof => {
        mia.send(Server.draft.set_ready("WP", true))
        publish_draft(mia)
      }
    }

    wait(1h)
    expected: List<Text> = match next {
      :cancel | :keep_waterproof => ["{parka} | {lifted}"]
      :cut_short => ["{parka} | {withdrawn}"]
      :put_off => ["{parka} | Its last order date is 30 April 2027 (UTC)."]
      :same_date => []
    }

    expect mail_to("bo", since) == expected
    awaited: List<Text> = match next {
      :cancel => ["C5-HV-AL-NI | {not_coming}"]
      :cut_short | :keep_waterproof => ["C5-HV-AL-NI | {orderable}"]
      :put_off => ["C5-HV-AL-NI | {from_may}"]
      :same_date => []
    }

    expect mail_to("cy", since) == awaited
  })
}

test "a buyer is mailed when an available-from date moves or goes, but not when it's set or reached" {
  play(() => {
    (mia, bo, since) = (with_sample_edition(), joined("bo"), checkpoint())
    mia.send(Server.draft.set_ready("HV", true))
    announce(mia)
    expect mia.send(Server.editions.history())[0].zipper_count == 213
    save_zippers(bo, ["C5-HV-AL-NI"])
    announce(mia, "2027-05-01")
    wait(1m)
    expect mail_to("bo", since) == ["C5-HV-AL-NI | {from_may}"]

    mia.send(Server.publishing.cancel(3))
    wait(1m)
    announce(mia, "2027-06-01")
    wait_until("2027-06-01T01:00:00Z")
    expect standing_of(signed_in("bo"), "C5-HV-AL-NI") == :newly_available
    expect mail_to("bo", since) == ["C5-HV-AL-NI | {from_may}", "C5-HV-AL-NI | {not_coming}"]
  })
}

test "one mail tells of a zipper that's withdrawn and one that has come early, and of no other" {
  play(() => {
    (mia, bo, cy) = (with_sample_edition(), joined("bo"), joined("cy"))
    save_zippers(bo, ["C5-WP-AL-NI", "C5-BK-AL-NI"])
    delete_choices(mia, ["WP"])
    mia.send(Server.draft.set_ready("HV", true))
    announce(mia)
    save_zippers(bo, ["C5-HV-AL-NI"])
    save_zippers(cy, ["V5-HV-AL-NI"])
    wait(1m)
    since = checkpoint()
    _ = mia.send(Server.publishing.publish(previewed(mia), "", none, true))
    wait(1h)
    expect mail_to("bo", since) == ["C5-WP-AL-NI | {withdrawn} | C5-HV-AL-NI | {orderable}"]
    expect mail_to("cy", since) == ["V5-HV-AL-NI | {orderable}"]
  })
}

test "a zipper that the next announcement leaves out is no longer coming, even on the same date" {
  play(() => {
    Cast { mia, cy, .. } = with_waterproof_going()
    announce(mia)
    save_zippers(cy, ["C5-HV-AL-NI", "C5-HV-AL-GM"])
    add_clash(mia, "HV", "GM")
    since = checkpoint()
    announce(mia)
    wait(1m)
    expect mail_to("cy", since) == ["C5-HV-AL-GM | {not_coming}"]
  })
}

test "a cancelling and a putting off at the same time send one mail, for the one that's accepted" {
  play(() => {
    (Cast { mia, cy, .. }, max) = (with_waterproof_going(), manager("max"))
    announce(mia)
    save_zippers(cy, ["C5-HV-AL-NI"])
    postponing = Server.publishing.publish(previewed(mia), "", date("2027-05-01"))
    since = checkpoint()
    simulate(only: [], () => {
      replies = tasks.map_index(2, i => {
        if i == 0 { mia.post_call(postponing) } else { max.post_call(Server.publishing.cancel(2)) }
      })

      wait(1m)
      holds = if replies[0].status() == 200 { from_may } else { not_coming }
      expect mail_to("cy", since) == ["C5-HV-AL-NI | {holds}"]
    })
  })
}

test "publishing at once mails each buyer their own withdrawn zippers, and a refusal mails nobody" {
  play(() => {
    Cast { mia, cy, .. } = with_waterproof_going()
    save_zippers(cy, ["V5-WP-AL-NI", "M5-WP-AL-NI"])
    since = checkpoint()
    expect announce(mia, "2027-03-01") fails _
    publish_draft(mia)
    wait(1m)
    expect mail_to("bo", since) == ["{parka} | {withdrawn}"]
    expect mail_to("cy", since) == ["V5-WP-AL-NI | {withdrawn}"]
  })
}

test "mail that can't be sent doesn't stop publishing, and is sent after a restart" {
  outage = each(1m, 240h)
  play(() => {
    (Cast { mia, bo, .. }, di, admin) = (with_waterproof_going(), joined("di"), signed_in("admin"))
    save_zippers(di, ["C5-WP-RG-NI"])
    admin.send(Server.people.set_disabled(id_of(admin, "di"), true))
    save_zippers(bo, ["V5-WP-AL-NI"])

    set_peer("smtp", :down)
    since = checkpoint()
    announce(mia)
    wait(outage)
    kill()
    set_peer("smtp", :ok)
    start([])
    wait(1h)
    expect mail_to("bo", since) == ["{parka} | {until_march} | V5-WP-AL-NI | {until_march}"]
    expect since.outgoing_calls("MAIL").size == 1
  })
}

type Meanwhile = cancelled | removed | disabled | enabled

test "a mail that was held up says what holds when it's sent" {
  meanwhile = each(Meanwhile.all)
  play(() => {
    (Cast { mia, bo, .. }, admin) = (with_waterproof_going(), signed_in("admin"))
    bo_id = id_of(admin, "bo")
    if meanwhile is :enabled { admin.send(Server.people.set_disabled(bo_id, true)) }

    // Nothing is even tried for someone who is disabled at the time.
    set_peer("smtp", :down, optional: meanwhile is :enabled)
    since = checkpoint()
    announce(mia)
    wait(1h)
    match meanwhile {
      :cancelled => mia.send(Server.publishing.cancel(2))
      :removed => bo.send(Server.shortlist.remove(zipper("C5-WP-AL-NI")))
      :disabled | :enabled => admin.send(Server.people.set_disabled(bo_id, meanwhile is :disabled))
    }

    set_peer("smtp", :ok, optional: true)
    wait(1h)
    count = if meanwhile is :cancelled { 2 } else { 0 }
    expect mail_to("bo", since) == List.filled(count, "{parka} | {lifted}")
  })
}

test "a late mail about a withdrawal says if the zipper is coming back" {
  play(() => {
    (mia, since) = (with_waterproof_going().mia, checkpoint())
    set_peer("smtp", :down)
    publish_draft(mia)
    mia.send(Server.draft.set_ready("WP", true))
    announce(mia)
    set_peer("smtp", :ok)
    wait(1h)
    expect mail_to("bo", since)
      == ["{parka} | It has been withdrawn, and is available again from 1 April 2027 (UTC)."]
  })
}

test "a late mail about a zipper that came early gives any last order date that it has by then" {
  play(() => {
    Cast { mia, cy, .. } = with_waterproof_going()
    announce(mia)
    save_zippers(cy, ["C5-HV-AL-NI"])
    wait(1m)
    set_peer("smtp", :down)
    since = checkpoint()
    _ = mia.send(Server.publishing.publish(previewed(mia), "", none, true))
    mia.send(Server.draft.set_ready("HV", false))
    announce(mia)
    kill()
    set_peer("smtp", :ok)
    start([])
    wait(1h)
    expect mail_to("cy", since).sorted() == [
      "C5-HV-AL-NI | It can be ordered now, and its last order date is 31 March 2027 (UTC).",
      "C5-HV-AL-NI | {until_march}",
    ]
  })
}

test "no label keeps its buyer from being mailed" {
  label: shortlist.Label =
    each(" ", "a\r\n.\r\nQUIT", "a\rb\u{0}\u{7f}", "Bcc: cy@example.com", "雨具 ☔")
  play(() => {
    (Cast { mia, bo, .. }, since) = (with_waterproof_going(), checkpoint())
    _ = bo.send(Server.shortlist.relabel(zipper("C5-WP-AL-NI"), Edit.of("Parka", label)))
    announce(mia)
    wait(1m)
    expect mail_to("bo", since) is [words] and words.ends_with(until_march)
    expect since.outgoing_calls("MAIL").size == 1
  })
}

test "the buyer is mailed about an edition that's announced through crashes and failures" {
  set_time_limit(5m)
  play(() => {
    (mia, since) = (with_waterproof_going().mia, checkpoint())
    call = Server.publishing.publish(previewed(mia), "", date("2027-04-01"))
    same_call = mia.with_header("idempotency-key", "announcing")
    _ = simulate(() => {
      _ = same_call.post_call(call)
      wait(2s)
    })

    expect same_call.send(call) == 2
    wait(1h)

    // If the relay's answer is lost, the mail is sent again, as the same message.
    sent = since.outgoing_calls("MAIL")
    ids = Set.of(sent.map(it => it.header("message-id")))
    expect ids.size == 1 and not ids.has("")
    expect mail_to("bo", since) == List.filled(sent.size, "{parka} | {until_march}")
  })
}
