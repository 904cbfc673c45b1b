import test_tabs { css }
import server/scenarios { kill, start, wait }
import ./account { signed_in }
import ./causes { agree_on, full_disk }
import ./debrief { eventful_drill }
import ./drills
import ./main { play }
import ./team { Party, open_drill, start_drill }
import ./library { newest_scenario_id }

with scenarios

test "past drills are listed newest first, after a restart, for those who were in them"
    with test_tabs {
  play(() => {
    party = eventful_drill()
    agree_on(party, full_disk)
    Party { lee, ann, bo, .. } = party
    wait(24h)
    lee.send(Server.drills.stop(start_drill(lee, newest_scenario_id(lee), [ann])))
    _ = open_drill(lee, newest_scenario_id(lee), [ann])
    kill()
    start([])

    tab = ann.open_tab("/")
    expect tab.texts(css("tbody td")).chunks(7).map(row => row.join(" | ")) == [
      "Outage | Mar 2, 2027 | Lee | Stopped | 1 | 0 min | 20 min",
      "Outage | Mar 1, 2027 | Lee | Solved | 3 | 23 min | 20 min",
    ]
    expect tab.texts(css(".tiles .status")) == ["Waiting to start"]
    expect lee.send(Server.home.past()).size == 2 and bo.send(Server.home.past()).size == 1
    expect signed_in("admin").send(Server.home.past()).is_empty()
  })
}
