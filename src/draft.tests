import server/scenarios { anonymous }
import ./account { joined }
import ./main { play }
import ./people { invited }

with scenarios

test "the draft starts empty, and only staff can read it" {
  play(() => {
    expect invited("sam", :staff).0.send(Server.draft.entries()).is_empty()
    expect joined("bo").send(Server.draft.entries()) fails e
      and e.message == "Only the plant's staff can work on the draft."
    expect anonymous().send(Server.draft.entries()) fails e and e.kind is :signed_out
  })
}
