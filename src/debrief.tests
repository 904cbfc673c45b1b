import server/scenarios
import ./account { signed_in }
import ./causes { agree_on, attack, full_disk }
import ./main { play }
import ./team { running_drill }

with scenarios

test "there's no debrief until the end, and none for an outsider" {
  play(() => {
    party = running_drill()
    reading = Server.debrief.get(party.id)
    expect party.cy.send(reading) fails e and e.message == "This drill hasn't ended yet."
    agree_on(party, full_disk)
    expect party.cy.send(reading).verdict is :solved
    expect signed_in("admin").send(reading) fails e and e.kind is :not_found
  })
}
