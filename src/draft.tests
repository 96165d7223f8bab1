import tasks
import server/scenarios { anonymous }
import ./account { joined }
import ./main { play }
import ./testing/setups { enter_small_range, staff_member }
import ./testing/steps { add_clash, add_ready, codes_in_draft, listed_choice }

with scenarios

test "the draft starts empty, and only staff can read or change it" {
  play(() => {
    (sam, bo) = (staff_member(), joined("bo"))
    expect codes_in_draft(sam) == ""
    expect bo.send(Server.draft.overview()) fails e
      and e.message == "Only the plant's staff can work on the draft."
    expect bo.send(Server.draft.add_choice(:tape, :red, "P", "Plain", "")) fails e
      and e.kind is :forbidden
    expect anonymous().send(Server.draft.overview()) fails e and e.kind is :signed_out
  })
}

test "a choice starts as drafting, and needs its own code and name" {
  play(() => {
    sam = staff_member()
    sam.send(Server.draft.add_choice(:tape, :black, "BK", "Black", ""))
    expect not listed_choice(sam, "BK").entry.is_ready
    expect sam.send(Server.draft.add_choice(:finish, :jet, "BK", "Jet", "")) fails e
      and e.message == "BK is already the code for Black."
    expect sam.send(Server.draft.add_choice(:tape, :black, "B2", " BLACK ", "")) fails e
      and e.message == "BK already has that name."
    expect sam.send(Server.draft.add_choice(:tape, :jet, "B2", "Jet", "")) fails e
      and e.message == "That picture is for another part."
    sam.send(Server.draft.add_choice(:finish, :jet, "B2", "Black", ""))
  })
}

test "of fifteen choices that are added to one part at once, twelve get in" {
  play(() => {
    sam = staff_member()
    simulate(only: [], () => {
      replies = tasks.map_index(15, i => {
        code = Code.of("T{i}") else never
        sam.post_call(Server.draft.add_choice(:tape, :red, code, code, ""))
      })

      expect replies.count(reply => reply.status() == 200) == 12
      expect replies.count(reply => reply.contains("up to 12 choices")) == 3
    })
  })
}

test "a choice moves before another, or to the end" {
  play(() => {
    sam = staff_member()
    codes: List<Code> = ["A", "B", "C"]
    for code in codes { add_ready(sam, code, code, :red) }
    sam.send(Server.draft.move_choice("C", "A"))
    expect codes_in_draft(sam) == "C A B"
    sam.send(Server.draft.move_choice("A", none))
    expect codes_in_draft(sam) == "C B A"
  })
}

test "deleting a choice deletes its clashes, but not one that the person hasn't seen" {
  play(() => {
    sam = staff_member()
    enter_small_range(sam)
    seen = listed_choice(sam, "M")
    add_clash(sam, "M", "R")
    add_clash(sam, "C", "B")
    expect sam.send(Server.draft.delete_choice(Seen.of(seen))) fails e
      and e.code == "changed_elsewhere"
    sam.send(Server.draft.delete_choice(Seen.of(listed_choice(sam, "M"))))
    expect sam.send(Server.draft.overview()).clashes.map(it => it.pair) == [Pair("B", "C")]
    expect sam.send(Server.draft.set_clash(Pair("M", "W"), true, "")) fails e
      and e.message == "Someone has deleted the choice M."
  })
}

test "a clash is between two parts, and its reason isn't lost to a screen that's behind" {
  play(() => {
    sam = staff_member()
    enter_small_range(sam)
    expect sam.send(Server.draft.set_clash(Pair(each("C", "M"), "M"), true, "")) fails e
      and e.message.contains("never meet")

    pair = Pair("W", "M")
    sam.send(Server.draft.set_clash(pair, true, ""))
    expect sam.send(Server.draft.set_clash(pair, false, "")) fails e
      and e.message.contains("Read that first")
    sam.send(Server.draft.set_clash(pair, false, "The teeth pierce the film."))
    expect sam.send(Server.draft.explain_clash(pair, Edit.of("", "Late"))) fails e
      and e.message == "Those two no longer clash."
  })
}
