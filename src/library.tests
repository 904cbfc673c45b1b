import test_tabs
import server/scenarios
import ./account { joined, signed_in }
import ./main { play }

with scenarios

test "a leader starts with no scenarios, and a responder has no library" with test_tabs {
  play(() => {
    expect signed_in("admin").open_tab("/scenarios").is_visible("You have no scenarios yet")
    ann = joined("ann")
    expect not ann.open_tab("/").is_visible("Scenarios")
    expect ann.send(Server.library.list()) fails e and e.kind is :forbidden
  })
}
