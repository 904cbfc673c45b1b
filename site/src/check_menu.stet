// The menu of checks, with the findings that this person has paid for.
import icons { Icon }
import ../../share/scenario { Area }
import ../../src/room { MenuCheck, Room }
import ./areas { AreaIcon }
import ./priced_buttons { RunButton }
import ./request_controls { AskButton, RequestLines, WhoAsked }

pub view CheckMenu(room: Room, shows_findings: Bool, on.report: Int) {
  // A follow-up's name gives a finding away, so the leader's are hidden along with the findings.
  live shown =
    room.checks.filter(it => shows_findings or it.leads.is_empty()).sorted_by(it => it.minutes)
  live hidden_count = room.hidden_count + room.checks.size - @shown.size

  <h2>"Checks"</h2>
  <RequestLines room={room}/>
  <p class="muted hidden-count" role="status">
    if @hidden_count == 1 {
      "1 check is hidden, until the right findings open it."
    } else if @hidden_count > 1 {
      "{@hidden_count} checks are hidden, until the right findings open them."
    }
  </p>
  for area in Area.all if @shown.any(check => check.area == area) {
    <div class="card area-{area.name}">
      <h3><AreaIcon area={area}/>{area.label}</h3>
      <ul>
        for check in @shown if check.area == area {
          <CheckRow
            room={room}
            check={check}
            shows_finding={shows_findings}
            on.report={on.report(check.number)}
          />
        }
      </ul>
    </div>
  }
}

view CheckRow(room: Room, check: MenuCheck, shows_finding: Bool, on.report) {
  <li id="check-{check.number}" class="check" tabindex="-1">
    <div class="summary">
      <div>
        <p class="check-name">{check.name}</p>
        if not check.leads.is_empty() {
          <small class="leads">
            <span class="badge primary">"Follow-up"</span>" to {check.leads.join(" + ")}"
          </small>
        }
        if room.solution?.opened_for.get(check.number) is some(names) {
          <small class="opened">
            if names.is_empty() {
              "Not open for anyone yet"
            } else {
              "Opened for {names.join(", ")}"
            }
          </small>
        }
        if check.is_mine or not check.others.is_empty() {
          <small class="runners">{progress(check)}</small>
        }
        <WhoAsked drill_id={room.id} check={check}/>
      </div>
      <AskButton room={room} check={check}/>
      if check.is_mine {
        <span class="cost success"><Icon name={icons.check}/>"{check.minutes} min"</span>
      } else if room.is_leader {
        <span class="cost muted">"{check.minutes} min"</span>
      } else {
        <RunButton drill_id={room.id} check={check}/>
      }
    </div>
    <div aria-live="polite">
      if shows_finding and check.finding is some(finding) {
        <div class="finding">
          if room.solution?.key_checks.has(check.number) == true {
            <span class="badge warning">"Key finding"</span>
          }
          <p class="prose">{finding}</p>
          if check.is_mine and not check.is_on_board {
            <button
              class="small"
              aria-label="Tell the team about {check.name}"
              on.click={on.report()}
            >
              <Icon name={icons.megaphone}/>
              "Tell the team"
            </button>
          }
        </div>
      }
    </div>
  </li>
}

fn progress(check: MenuCheck) -> Text {
  var runners = copy check.others
  if check.is_mine { runners.insert(0, "you") }
  "Run by {runners.join(", ")}{if check.is_on_board { " · on the board" } else { "" }}"
}
