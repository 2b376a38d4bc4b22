// The route by which a crawler learns what it may visit.
import json { Json }
import server/http { Request, Response }
import server/verbs { Verbs }
import ./access { AsCrawler }
import ./changes { only_notes_turns_and_visits, only_renews }
import ./pace { Limit }
import ./paging { Page, PageWanted }
import ./renewals { renew_instruction }
import ./rules { recipient }
import ./shares { Share }
import ./state { State, database }
import ./validity { group_id, is_valid }

// A page ends early once it has this many sites, since other writers wait while it's made.
const sites_per_page = 2_000

pub fn add_routes(edit router: http.Router<Text>) { router.write("POST /instructions", fetch) }

data Instruction { group: Text, limit: Limit, starts: Moment, ends: Moment, sites: List<Share> }
Instruction is Json

fn fetch(crawler: AsCrawler, request: Request, wanted: PageWanted) -> Response {
  claim before issue_page(_, name, _, _) { name == crawler.name }
  claim before http.json_of<Page<Instruction>>(_, sent) {
    (any issue_page(_, _, _, _) returned page { identical(page, sent) })
      or any without_removed_sites(_, _) returned page { identical(page, sent) }
  }

  response = database.write(request, crawler.caller, (state, tx) => {
    claim before issue_page(_, _, _, now) { now == old tx.now }

    http.json_of(200, issue_page(edit state, crawler.name, wanted, tx.now))
  })

  // A reply that was stored for an idempotency key may have a site that has since been removed.
  if not response.is_repeat { return response }
  body = response.bytes() else panic("instructions hold no secret")
  stored = json.decode<Page<Instruction>>(body) catch _ { panic("only pages are stored") }
  page = database.read(request, state => without_removed_sites(state, stored))
  if page == stored { response } else { http.json_of(200, page).as_repeat() }
}

// Removing a site withdraws its group's whole instruction, so none of that is repeated.
fn without_removed_sites(state: State, page: Page<Instruction>) -> Page<Instruction> {
  claim every sent in result.items {
    page.items.has(sent) and every share in sent.sites { state.sites.row(share.site) is not none }
  }

  items = page.items.filter(sent => sent.sites.all(share => state.sites.has(share.site)))
  Page { items, next: page.next }
}

// Returns whether this is what's stored for its group, and so ends when the next may start.
spec fn Instruction.is_stored_in(self, state: State) -> Bool {
  group = state.groups.row(@group) else return false
  @sites == group.shares
    and @limit == group.pace.limit
    and @ends == group.busy_until
    and @starts == @ends - 1m
}

// Returns whether every group has the limit that it had, and is held to it for just as long.
spec fn has_same_limits(before: State, after: State) -> Bool {
  every id: Text {
    after.groups.row(id)?.pace.limit == before.groups.row(id)?.pace.limit
      and after.groups.row(id)?.pace.steady_until == before.groups.row(id)?.pace.steady_until
  }
}

fn issue_page(
  edit state: State,
  crawler: Str,
  wanted: PageWanted,
  now: Moment,
) -> Page<Instruction> {
  claim if is_valid(old state) { is_valid(state) }
  claim has_same_limits(old state, state) and only_notes_turns_and_visits(old state, state)
  claim only_renews(old state, state, now)
  claim result.items.all_distinct(sent => sent.group)
  claim every sent in result.items {
    sent.is_stored_in(state)
      and now < sent.ends
      and state.groups.row(sent.group)?.crawler == crawler
      and recipient(state, sent.group) == state.crawlers.row(crawler)?.key_hash
  }

  claim if is_valid(old state) {
    every sent in result.items {
      every share in sent.sites {
        group_id(state, share.site) == sent.group
          and share.visits <= state.wishes_for(share.site).allowed_visits(sent.starts)
      }
    }
  }

  territory = state.groups.all_with_key(it => it.crawler, crawler)
  ids = territory.from(wanted.from).limit(wanted.limit + 1).keys()
  var items = List<Instruction>(), site_count = 0
  for done, id in ids {
    invariant only_notes_turns_and_visits(old state, state) and only_renews(old state, state, now)
    invariant if is_valid(old state) { is_valid(state) }
    invariant every other: Text {
      state.groups.row(other)?.crawler == (old state).groups.row(other)?.crawler
    }

    invariant items.all_distinct(sent => sent.group)
    invariant every sent in items {
      sent.is_stored_in(state) and now < sent.ends and ids[..done].has(sent.group)
    }

    if done == wanted.limit or site_count >= sites_per_page { return Page { items, next: id } }
    renew_instruction(edit state, id, now)
    instruction = instruction_in_force(state, id, now) else continue
    site_count += instruction.sites.size
    items.push(instruction)
  }

  Page { items, next: none }
}

fn instruction_in_force(state: State, id: Str, now: Moment) -> Instruction? {
  claim if result is some(sent) { sent.sites.sum(share => share.visits) <= sent.limit }
  claim if result is some(sent) { sent.group == id and sent.is_stored_in(state) }
  claim (result is not none)
    == (state.groups.row(id) is some(stored)
      and now < stored.busy_until
      and stored.shares.size > 0
      and stored.key_number == state.crawlers.row(stored.crawler)?.key_number)

  group = state.group(id)
  sites = group.shares_in_force(now)
  if sites.is_empty() or state.has_replaced_key(group) { return none }
  Instruction {
    group: id,
    limit: group.pace.limit,
    starts: group.instruction_start(),
    ends: group.busy_until,
    sites,
  }
}
