// Ready-made scenarios, set in an imaginary county. They're here, and not in share/, so that a
// responder can't read the findings out of the page's script.
import ../share/scenario { Area, Cause, Check, Leads, Minutes, Paragraph, Scenario, Title, Update }

pub fn all() -> List<Scenario> { [frozen_totals(), shrinking_lead(), vanishing_site()] }

fn frozen_totals() -> Scenario {
  Scenario {
    title: "The totals are frozen",
    briefing: "It's 8:52 PM. The elections office says that 61 of 140 precincts are in, but the public site has shown 18 for over half an hour. Channel 9 is reading the old numbers on air, and the county clerk is on her way to your desk.",
    target: 20,
    causes: causes([
      "The importer is rejecting the results file",
      "The CDN is serving an old copy",
      "The tabulator's export has stopped",
      "The database's disk is full",
      "Someone is tampering with the site",
    ]),
    true_cause_id: 0,
    explanation: "The 8:20 export was the first to include a write-in for Zoë Muñoz. The importer assumed plain ASCII, stopped at that line, and rolled the whole file back. It did the same with every later file. Its alerts went to someone who left in June.",
    checks: numbered([
      check(
        :website,
        2,
        "Reload the results page",
        "It loads quickly. The footer says “Last updated 8:15 PM”, with 18 of 140 precincts.",
      ),
      check(
        :website,
        5,
        "Fetch the page without the CDN",
        "The origin server also says 8:15 PM and 18 precincts.",
      ),
      check(
        :feed,
        4,
        "List the incoming files",
        "A file has arrived every five minutes, most recently at 8:50. Each is a little larger than the last.",
      ),
      key_check(
        :feed,
        8,
        "Read the importer's log",
        "Every run since 8:20 ends with “decode error at line 412, rolled back”.",
      ),
      key_check(
        :feed,
        12,
        "Compare the 8:15 and 8:20 files",
        "Most of the changes are vote counts. Line 412 is new: a write-in for school board, Zoë Muñoz.",
      ),
      check(
        :servers,
        6,
        "Check the database's health",
        "The disk is 41% full and the load is low. The last write was at 8:15.",
      ),
      check(
        :servers,
        15,
        "Audit tonight's admin sign-ins",
        "There were three, all by staff, and all from inside the building.",
      ),
      check(
        :network,
        7,
        "Purge the CDN's cache",
        "The purge succeeds. The page still shows 18 precincts.",
      ),
      check(
        :people,
        10,
        "Call the tabulation room",
        "“We're exporting on schedule. The mail ballots went in at about twenty past, write-ins and all.”",
      ),
      check(
        :people,
        25,
        "Call the hosting company",
        "After a long hold: “Everything's green on our side.”",
      ),
      key_follow_up(
        :feed,
        5,
        "Import a copy without the write-ins",
        "It goes through, with all 61 precincts. Put back one name that has an accent, and it fails again.",
        leads: [3, 8],
      ),
    ]),
    updates: [
      Update {
        id: 0,
        minute: 6,
        text: "Channel 9 says on air that the county has “stopped counting”.",
      },
      Update {
        id: 1,
        minute: 15,
        text: "The clerk is at your desk. She wants to know what to tell the press.",
      },
    ],
  }
}

fn shrinking_lead() -> Scenario {
  Scenario {
    title: "The votes go backward",
    briefing: "It's 9:40 PM. A campaign has posted two screenshots of the sheriff's race, taken a minute apart. In the later one, their candidate has 2,306 fewer votes. The post has been shared 4,000 times, and a reporter wants a statement by ten.",
    target: 18,
    causes: causes([
      "One web server is reading a stale database",
      "A batch was counted twice and then corrected",
      "The screenshots are fake",
      "Last week's test data is still loaded",
      "Browsers are keeping an old page",
    ]),
    true_cause_id: 0,
    explanation: "A third web server was added for election night, with its own copy of the database. That copy stopped updating at 9:05, when its password expired. One visit in three got the older totals, so votes seemed to come and go. No vote was lost.",
    checks: numbered([
      check(
        :website,
        3,
        "Reload the race ten times",
        "The candidate has 31,877 votes seven times, and 29,571 three times, in no clear order.",
      ),
      key_check(
        :website,
        9,
        "Compare the response headers",
        "Every page is marked “no-store”. Those with the lower total all say “Served-By: web-3”.",
      ),
      check(
        :website,
        12,
        "Examine the screenshots",
        "There's no sign of editing. The lower one shows fewer precincts, too.",
      ),
      check(
        :feed,
        10,
        "Trace the race through tonight's files",
        "The total only ever rises. It was 29,571 at 9:05, and is 31,877 now.",
      ),
      check(
        :feed,
        8,
        "Search for test records",
        "There are none. The zero report was signed at 7:00 PM.",
      ),
      key_check(
        :servers,
        7,
        "Check the database replicas",
        "Replicas A and B are current. Replica C has logged “authentication failed” since 9:05.",
      ),
      check(
        :servers,
        5,
        "Read this week's change log",
        "Monday: added web-3 and replica C for election night, with temporary credentials.",
      ),
      check(
        :network,
        4,
        "Look at the load balancer",
        "All three web servers pass their health checks, and share the traffic evenly.",
      ),
      check(
        :people,
        14,
        "Call the canvass supervisor",
        "“We haven't pulled or rerun a single batch tonight.”",
      ),
      key_follow_up(
        :servers,
        5,
        "See which replica web-3 reads",
        "It reads only replica C, where the candidate still has 29,571 votes. The other two servers read A and B.",
        leads: [1, 5],
      ),
    ]),
    updates: [
      Update {
        id: 0,
        minute: 5,
        text: "The post has now been shared 11,000 times, and the other campaign has replied.",
      },
      Update {
        id: 1,
        minute: 13,
        text: "The campaign's lawyer is on the phone, asking for the count to be halted.",
      },
    ],
  }
}

fn vanishing_site() -> Scenario {
  Scenario {
    title: "Half the county can't get in",
    briefing: "It's 8:04 PM, and the first results have just gone up. The front desk has had thirty calls saying that the site won't load, yet it works on every computer in the office. A commissioner has told the radio that it “looks like a cyberattack”.",
    target: 22,
    causes: causes([
      "An old DNS record points to a retired server",
      "The site is under a denial-of-service attack",
      "The TLS certificate has expired",
      "The firewall is blocking real visitors",
      "The servers can't keep up with the traffic",
    ]),
    true_cause_id: 0,
    explanation: "When the site moved in August, its IPv4 record was updated and its IPv6 record wasn't. The old host kept forwarding visitors until its contract ran out at 8 tonight. It still accepts connections, so phones never fall back to IPv4. The office has no IPv6, and saw nothing wrong.",
    checks: numbered([
      check(
        :website,
        3,
        "Try the site on a phone",
        "It loads on the office Wi-Fi. On mobile data, it hangs and then times out.",
      ),
      check(
        :website,
        4,
        "Inspect the certificate",
        "It's valid until March, and its chain is complete.",
      ),
      check(
        :feed,
        5,
        "Confirm that results are importing",
        "The 8:00 file was imported in nine seconds.",
      ),
      check(
        :servers,
        6,
        "Look at the load graphs",
        "The servers are at 22%. Traffic is about half of what was forecast.",
      ),
      key_check(
        :servers,
        11,
        "Sample the access logs",
        "Until 8:00, many visits were forwarded by one old host. Since then there have been none from it, and none over IPv6.",
      ),
      key_check(
        :network,
        8,
        "Look up the site's DNS records",
        "The A record was changed in August. The AAAA record was last changed four years ago.",
      ),
      check(
        :network,
        13,
        "Review the firewall's blocks",
        "It has blocked 212 requests tonight, all from known scanners.",
      ),
      check(
        :people,
        7,
        "Call back three of the callers",
        "Two were on their phones. The third has new fiber at home.",
      ),
      check(
        :people,
        9,
        "Ask purchasing about contracts",
        "“The only change is that the old hosting plan ran out this evening. You moved off that, right?”",
      ),
      check(
        :people,
        20,
        "Call the state's security center",
        "They see no attack on any county tonight.",
      ),
      key_follow_up(
        :network,
        6,
        "Connect to the old IPv6 address",
        "It belongs to the old host, which accepts the connection and then sends nothing.",
        leads: [4, 5],
      ),
    ]),
    updates: [
      Update {
        id: 0,
        minute: 7,
        text: "The front desk has taken eighty calls, and has stopped answering.",
      },
      Update {
        id: 1,
        minute: 16,
        text: "The Secretary of State's office asks whether to report an attack.",
      },
    ],
  }
}

// Each cause's id is its position.
fn causes(names: [Title]) -> List<Cause> {
  List.filled_by(names.size, id => Cause { id, name: names[id] })
}

// So is each check's, which is how a follow-up names its leads.
fn numbered(checks: [Check]) -> List<Check> {
  List.filled_by(checks.size, id => Check { ..checks[id], id })
}

fn check(area: Area, minutes: Minutes, name: Title, finding: Paragraph) -> Check {
  Check { id: 0, name, area, minutes, finding }
}

fn key_check(area: Area, minutes: Minutes, name: Title, finding: Paragraph) -> Check {
  Check { ..check(area, minutes, name, finding), is_key: true }
}

fn key_follow_up(
  area: Area,
  minutes: Minutes,
  name: Title,
  finding: Paragraph,
  leads: Leads = [],
) -> Check {
  Check { ..key_check(area, minutes, name, finding), leads }
}

expect all().all(sample => sample.todo().is_empty() and sample.checks.any(it => it.is_key))
