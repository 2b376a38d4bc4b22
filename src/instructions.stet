// The route by which a crawler learns what it may visit.
import json { Json }
import server/http { Request, Response }
import server/verbs { Verbs }
import ./access { AsCrawler }
import ./pace { Limit }
import ./paging { Page, PageWanted }
import ./shares { Share }
import ./state { State, database }
import ./turns { renew_instruction }

// A page ends early once it has this many sites, since other writers wait while it's made.
const sites_per_page = 2_000

pub fn add_routes(edit router: http.Router<Text>) { router.write("POST /instructions", fetch) }

data Instruction { group: Text, limit: Limit, starts: Moment, ends: Moment, sites: List<Share> }
Instruction is Json

fn fetch(crawler: AsCrawler, request: Request, wanted: PageWanted) -> Response {
  database.write(request, crawler.caller, (state, tx) => {
    http.json_of(200, issue_page(edit state, crawler.name, wanted, tx.now))
  })
}

fn issue_page(
  edit state: State,
  crawler: Str,
  wanted: PageWanted,
  now: Moment,
) -> Page<Instruction> {
  territory = state.groups.all_with_key(it => it.crawler, crawler)
  ids = territory.from(wanted.from).limit(wanted.limit + 1).keys()
  var items = List<Instruction>(), site_count = 0
  for done, id in ids {
    if done == wanted.limit or site_count >= sites_per_page { return Page { items, next: id } }
    renew_instruction(edit state, id, now)
    instruction = instruction_in_force(state, id, now) else continue
    site_count += instruction.sites.size
    items.push(instruction)
  }

  Page { items, next: none }
}

fn instruction_in_force(state: State, id: Str, now: Moment) -> Instruction? {
  claim if result is some(sent) { sent.sites.sum(share => share.visits) <= sent.limit }

  group = state.group(id)
  sites = group.shares_in_force(now)
  if sites.is_empty() { return none }
  Instruction {
    group: id,
    limit: group.pace.limit,
    starts: group.instruction_start(),
    ends: group.busy_until,
    sites,
  }
}
