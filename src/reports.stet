// The route by which a crawler says what it found at a site.
import addr { Addr }
import error
import json { Json }
import server/http { Request, Response }
import server/saved_state { Tx }
import server/verbs { Verbs }
import ./access { AsCrawler }
import ./grouping
import ./pace { outcome_of }
import ./site { SiteName, servers_at }
import ./state { State, database }
import ./territories { view_site }

pub fn add_routes(edit router: http.Router<Text>) { router.write("POST /reports", add_report) }

type Addresses = List<Addr> where it.size <= 32

data Report is Json {
  site: SiteName,
  // All that a lookup gave. It's left out if the crawler made no lookup.
  addresses: Addresses? = none,
  response_ms: u32? = none,
  refused: Bool = false,
}

fn add_report(crawler: AsCrawler, request: Request, report: Report) -> Response {
  database.write(request, crawler.caller, (state, tx) => {
    record(edit state, edit tx, crawler.name, report)
    http.json_of(200, view_site(state, report.site))
  })
}

fn record(edit state: State, edit tx: Tx, crawler: Str, report: Report) {
  earlier_group = state.sites.get(report.site)?.group
  var has_merged = false
  if report.addresses is some(addresses) {
    has_merged = grouping.place(edit state, edit tx, report.site, servers_at(addresses))
  }

  site = state.sites.get(report.site)
    else fail error.conflict("A site's first report needs its addresses.", code: "unknown_site")
  response_time = report.response_ms.map(ms => Duration.from_ms(ms))
  outcome = outcome_of(report.refused, response_time) else return

  // Sites that have just joined a group weren't visited at its pace, so it isn't known to be safe.
  if outcome is :healthy and (has_merged or earlier_group != site.group) { return }
  if outcome is :trouble { tx.allow_when_full() }
  state.edit_group(site.group, group => {
    // Trouble still counts if it comes late, from a crawler that has just lost the group.
    if outcome is :trouble or group.crawler == crawler { group.learn(outcome, tx.now) }
  })
}
