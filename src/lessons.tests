import test_tabs { css }
import server/scenarios { becomes_true, wait }
import ./account { joined }
import ./causes { agree_on, attack }
import ./main { play }
import ./team { Party, running_drill }

with scenarios

test "the team writes down lessons, and each is removed by its author or the leader"
    with test_tabs {
  play(() => {
    party = running_drill()
    agree_on(party, attack)
    Party { id, lee, ann, bo, .. } = party
    tab = ann.open_tab("/drills/{id}")
    tab.type("A lesson", "Split up sooner.")
    tab.click("Add the lesson")
    bo.send(Server.lessons.add(id, "Watch the disk."))
    expect becomes_true(
      2s,
      () => tab.texts(css(".lesson")) == ["Split up sooner.", "Watch the disk."],
    )

    expect not tab.is_visible("Remove Watch the disk.")
    removing = Server.lessons.remove(id, ann.send(Server.lessons.list(id))[1].id)
    expect ann.send(removing) fails e and e.kind is :forbidden
    lee.send(removing)
    bo.send(removing)  // It has already gone, which is what Bo wanted.
    wait(2s)
    tab.click("Remove Split up sooner.")
    tab.click("Remove")
    expect tab.count(css(".lesson")) == 0
  })
}

test "lessons wait for the end, are only for those in the drill, and stop at 100" {
  play(() => {
    party = running_drill()
    (adding, mal) = (Server.lessons.add(party.id, "Rehearse."), joined("Mal"))
    expect party.ann.send(adding) fails e and e.message == "This drill hasn't ended yet."
    agree_on(party, attack)
    expect mal.send(adding) fails e and e.kind is :not_found
    expect mal.send(Server.lessons.list(party.id)) fails e and e.kind is :not_found
    for _ in 0..100 { party.ann.send(adding) }
    expect party.bo.send(adding) fails e and e.message.contains("100 lessons already")
  })
}
