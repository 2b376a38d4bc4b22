// The route by which a crawler says what it found at a site.
import addr { Addr }
import error
import json { Json }
import server/http { Request, Response }
import server/saved_state { Tx }
import server/verbs { Verbs }
import ./access { AsCrawler }
import ./changes { only_changes_rate_of }
import ./grouping
import ./outcomes { has_few_suspects, record_healthy, record_trouble }
import ./pace { outcome_of }
import ./rules { no_site_is_hurried, sites_recover_slowly }
import ./site { SiteName, servers_at }
import ./state { State, database }
import ./territories { view_site }
import ./validity { group_id, group_row, is_grouped, is_on, is_valid, latest_site }

pub fn add_routes(edit router: http.Router<Text>) {
  router.with(grouping.route_options, routes => routes.write("POST /reports", add_report))
}

type Addresses = List<Addr> where it.size <= 32

pub data Report {
  site: SiteName,
  // All that a lookup gave. It's left out if the crawler made no lookup.
  addresses: Addresses? = none,
  response_ms: u32? = none,
  refused: Bool = false,
  retry_after_s: u32? = none,
} where refused or retry_after_s is none, "can only have retry_after_s with a refusal"

Report is Json

fn add_report(crawler: AsCrawler, request: Request, report: Report) -> Response {
  claim before record(_, _, name, recorded) { name == crawler.name and identical(recorded, report) }

  database.write(request, crawler.caller, (state, tx) => {
    record(edit state, edit tx, crawler.name, report)
    http.json_of(200, view_site(state, report.site, tx.now))
  })
}

pub fn record(edit state: State, edit tx: Tx, crawler: Str, report: Report) {
  spec is_trouble = report.refused or report.response_ms is some(ms) and ms >= 2_000
  spec stored = (old state).sites.row(report.site)
  spec earlier_suspect = latest_site(old state, report.site, old tx.now)?.suspect
  spec was_suspect = earlier_suspect is not none
  spec had_few_suspects = stored?.group is some(own) and has_few_suspects(old state, own)
  spec stays = if report.addresses is some(sent) { stored?.servers == servers_at(sent) }

  claim if succeeds and is_valid(old state) { is_valid(state) }
  claim if is_valid(old state) { sites_recover_slowly(old state, state, old tx.now) }
  claim if is_valid(old state) { no_site_is_hurried(old state, state, old tx.now) }
  claim fails == (report.addresses is none and stored is none)
  claim if report.addresses is some(found) {
    state.sites.row(report.site)?.servers == servers_at(found)
  }

  // A report brings back no removed site but its own, and that only with addresses.
  claim every name: Text {
    if (old state).sites.row(name) is none and state.sites.row(name) is not none {
      name == report.site and report.addresses is not none
    }
  }

  // Trouble makes the site a suspect, and pauses it if it asks, even when the store is full.
  claim if succeeds and is_trouble { Tx.allow_when_full called }
  claim if succeeds and is_trouble {
    state.sites.row(report.site)?.suspect is some(suspect) and suspect.latest_trouble >= old tx.now
  }

  claim if succeeds and report.retry_after_s is some(seconds) and seconds > 0 {
    state.sites.row(report.site)?.paused_until is some(end)
      and end >= old tx.now + min(Duration.from_seconds(seconds), 24h)
  }

  claim if succeeds and is_trouble and earlier_suspect?.pace.last_given() is some(given) {
    state.sites.row(report.site)?.suspect is some(suspect)
      and suspect.pace.limit <= max(given / 2, 1)
  }

  // More trouble at one of a few suspects costs no other site anything.
  claim if is_trouble and was_suspect and stays and had_few_suspects {
    only_changes_rate_of(old state, state, report.site)
  }

  // Other trouble reaches the site and all that share a server with it. For a suspect that moves or
  // returns, see the claims of `record_trouble`, which counts the suspects in its new group.
  claim if succeeds
      and is_trouble
      and is_grouped(old state)
      and (not was_suspect or stays and not had_few_suspects) {
    every name: Text, server: Text {
      if name == report.site or is_on(state, name, server) and is_on(state, report.site, server) {
        group_row(state, name) is some(group)
          and group.is_cut_from(group_row(old state, name), old tx.now)
      }
    }
  }

  // A report may withdraw rates or lower its site's, but it never gives any or moves a group.
  claim every id: Text {
    if (old state).groups.row(id) is some(was) and state.groups.row(id) is some(group) {
      group.keeps_or_withdraws(was) or group.only_lowers(was, report.site)
    }
  }

  // A site that changes groups keeps all of its slowdown and its wait.
  claim if is_grouped(old state) {
    every name: Text {
      if group_row(old state, name) is some(was)
          and group_id(state, name) != group_id(old state, name) {
        group_row(state, name) is some(group) and group.is_as_gentle_as(was)
      }
    }
  }

  // Only a healthy visit by a group's own crawler raises its limit, and only if it's all assigned.
  claim every id: Text {
    if (old state).groups.row(id) is some(was)
        and state.groups.row(id) is some(group)
        and group.pace.limit > was.pace.limit {
      was.crawler == crawler
        and group.counted_toward_rise() >= was.pace.limit
        and report.response_ms is not none
        and not is_trouble
        and state.sites.row(report.site)?.group == id
    }
  }

  var placement = grouping.Placement.same_group
  if report.addresses is some(addresses) {
    placement = grouping.place(edit state, edit tx, report.site, servers_at(addresses))
  }

  spec placed = state
  prove if is_valid(old state) { no_site_is_hurried(old state, placed, tx.now) }

  if not state.sites.has(report.site) {
    fail error.conflict("A site's first report needs its addresses.", code: "unknown_site")
  }

  response_time = report.response_ms.map(ms => Duration.from_ms(ms))
  outcome = outcome_of(report.refused, response_time) else return
  match outcome {
    :trouble => {
      tx.allow_when_full()
      retry_after = Duration.from_seconds(report.retry_after_s else 0)
      record_trouble(edit state, report.site, retry_after, tx.now)
      prove every name: Text {
        group_id(state, name) == group_id(placed, name)
          and group_row(state, name)
            == if group_id(placed, name) == group_id(placed, report.site) {
              group_row(state, report.site)
            } else {
              group_row(placed, name)
            }
      }
    }
    :healthy => record_healthy(edit state, report.site, crawler, placement, tx.now)
  }
}
