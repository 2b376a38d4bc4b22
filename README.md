# Polite Crawler Territories

An HTTP service that divides websites among a search company's crawlers. Sites that share servers
form a group, which has one crawler and one limit, so their combined visits stay gentle.

A limit counts visits in a minute, and starts at 60. Trouble, which is a refusal or a response that
takes 2 seconds or more, halves it, down to 1, but only once for each instruction. Ten minutes after
such trouble it starts to rise by one a minute, up to 600, as long as all of it is assigned and the
group's crawler reports healthy visits. When a group splits, each part gets its share of the limit,
by number of sites, though that takes no part below 60. A server that loses its last site remembers
that site's share for a week, for whichever sites turn up there. If a group has more sites than
visits, those that have waited longest go first, whatever groups they've been in.

Trouble also makes its site a *suspect*, with a limit of its own, which starts at an even share of
the group's and falls and rises in much the same way. While at most half of a group's sites are
suspects, more trouble at one of them slows only that site, and the group goes on recovering. An hour
after its last trouble, a healthy visit clears a suspect that was last given less than its own limit.
A refusal can also pass on a Retry-After, which pauses the site for up to a day. NOTES.md has the
exact rules.

## Running it
Build it with `stet build`, and then:

```sh
export OPERATOR_KEY=$(od -An -N24 -tx1 /dev/urandom | tr -d ' \n')
OPERATOR_TOKENS=ops:$OPERATOR_KEY tmp/main &
```

It listens on `HOST` (127.0.0.1) and `PORT` (8080), and keeps its data in the folder `DATA` (data).
Behind a proxy, set `STET_BEHIND_PROXY=https`, or all owners share one address's limit on attempts.
Once it's listening, this registers a crawler, reports two sites on one server, and gets 15 visits
for each:

```sh
post() { curl -s "localhost:8080$2" -H "authorization: Bearer $1" --json "$3"; }
KEY=$(post "$OPERATOR_KEY" /crawlers '{"name":"east"}' | sed 's/.*"key":"\([^"]*\)".*/\1/')
post "$KEY" /reports '{"site":"a.example","addresses":["192.0.2.1"],"response_ms":80}'
post "$KEY" /reports '{"site":"b.example","addresses":["192.0.2.1"],"refused":true}'
post "$KEY" /instructions ''
```

## Routes
Keys are sent as bearer tokens. A list, including that of instructions, is `{"items", "next"}`, and
takes `?limit=` (up to 200) and `?from=`. Pass `next` as `from` until it's null, even after an empty
page.

| Who | Route | What it does |
|-|-|-|
| Crawler | `POST /reports` | Takes a `site`, and any of `addresses` (all that a lookup gave, up to 32), `response_ms` and `refused`. A refusal may have `retry_after_s`. Returns the site |
| Crawler | `POST /instructions` | Lists the `visits` that each site may get between `starts` and `ends`. Asking again before `ends` repeats the instruction, and allows no more visits |
| Operator | `POST /crawlers`, `GET /crawlers` | Registers a `name` and returns its `key`, or lists the crawlers |
| Operator | `DELETE /crawlers/:name` | Retires a crawler, and gives its groups to the others. To replace a key, register the name again. The new key waits out the old one's instructions |
| Operator | `GET /groups`, `/groups/:id`, `/groups/:id/sites`, `/sites/:site` | Shows the territories. A group has its number of `suspects`. A site has its group's `limit`, and its `own_limit` and `paused_until`, which are null if it has none now |
| Operator | `DELETE /sites/:site` | Removes a site, which may split its group. A later report with `addresses` adds it again, with any slowdown or pause that it had, or after a week as a new site |
| Operator | `PUT /groups/:id/crawler` | Moves a group to another `crawler` |
| Anyone | `POST /owner-keys` | Returns a new `key` and its `fingerprint` |
| Anyone | `PUT /sites/:site/owner` | Takes a `fingerprint`. Its key becomes the site's owner if `https://SITE/.well-known/crawler-owner.txt` holds just that |
| Owner | `PUT /sites/:site/wishes` | Sets a `ceiling` (0 to 600 visits a minute) and `quiet_hours` (in UTC, so `[22,23]` is from 22:00 until midnight) |
| Owner or operator | `GET /sites/:site/wishes` | Shows them |
| Anyone | `GET /healthz` | Says whether the service is ready |

## Very large groups
A merge or a split rewrites the sites on its smaller side in one change. All other writes wait for
it, one to three seconds for each 100,000 sites with one address, and up to 20 seconds.

The store's limit is about 600,000 such sites, or far fewer if they have many addresses or memory is
short. Past it, the report gets 413, 422 or 507 and the groups stay as they were. Any trouble in
that report is lost too, so the crawler should report it again without `addresses`. A removal that
splits a group takes as long, and has the same limit.

Sites that are paused or quiet stay at the front of their group's line, and each of its instructions
has to pass them. That takes about a tenth of a second for each 100,000.

## What's proved, and what isn't
**Proved of every route and job** (`State.rules` in src/state.stet, and the claim on `Group`):
- The rates assigned to a group's sites never add up to more than its limit.
- A site that goes to another crawler or group, by a move, a merge or a split, keeps its slowdown and
  its wait. Until its old instruction is over, no other crawler or instruction has a rate for it.
- A stored instruction never passes to another key, even one with the same crawler's name.
- An instruction's rates can only fall. A group's limit rises by at most one at a time, and is then
  held for a minute. It only rises if its latest instruction assigns all of it, counting what's
  recorded as taken by trouble that the group was spared.
- No site is assigned more than its owner's ceiling, or any visit in an instruction that touches a
  quiet hour. That includes the instruction in force when the wishes change.
- No site is assigned more than its own limit, or any visit in an instruction that starts before its
  pause ends. That includes the instruction in force when trouble is reported.
- Nothing shortens a pause. An own limit rises by at most one, no sooner than ten minutes after the
  site's latest trouble, and is then held for a minute. A suspect isn't cleared within an hour of that
  trouble. It's neither raised nor cleared as it changes groups.
- Every site that isn't removed is in a group, and sites that share a server are in the same one.
- Only a site's recorded owner changes its wishes.
- Only a caller with the operator's role removes a site. A removed site is in no group, and in no
  group's instruction. For a week from its latest removal, it keeps its slowdown, wait, own limit and
  pause, and comes back with them.

**Proved of one request:**
- A crawler is sent only its own groups' instructions, and only those for its current key. Their
  rates are the ones in force, and their `ends` is the time that the next crawler or key waits for.
  A repeat under an `idempotency-key` is the exception (see below).
- A group's next instruction has some visits, if any of its sites may be visited. When sites take
  turns, that the line yields enough of the group's sites, each once, is checked on every call.
- A limit is shared evenly among the sites whose turn it is, to within one visit, up to a cap for
  each. Visits are only left over if all are at their caps. Whose turn it is, and that a site's cap is
  no lower than its ceiling and own limit require, are only tested.
- A report that's saved with trouble makes its site a suspect, and pauses it for at least as long as
  it asks, or a day. It leaves the own limit at no more than half (down to 1) of what the site is
  recorded as last given. Recording that is only tested.
- While at most half of a group's sites are suspects, more trouble at one of them changes no group's
  limit or hold, and no other site's rate. Recording it leaves the instruction counting for as much
  toward a rise as it did.
- Other trouble withdraws the rates of the site and of all that share a server with it, and holds
  their limit for ten minutes. It at least halves that limit (down to 1), unless the group is marked
  as already cut. Each new instruction clears that mark.
- If a suspect's report also changes its servers, or brings it back after a removal, the last two
  rules are proved of the group that it ends up in. That the move comes first is only tested.
- A report brings back no removed site but its own, and that only if it has addresses.
- A removal takes out just that site, and speeds up no group. Every group but the site's own stays as
  it was, with the same sites.
- A report only raises a group's limit if it's of a healthy visit by the group's own crawler.
- The limit that's worked out for a part of a split is its share of the old one, rounded up, but at
  least 60, or the old limit if that's lower. Counting the parts' sites, and giving each part that
  limit, are only tested.
- The step that puts a group on an unknown server leaves it at no more than 60. On a vacant one, it
  leaves it at no more than one above the share that's remembered, or above the old limit if the group
  is found to be whole. It doesn't change what a cut goes by. Working out that share, telling that a
  group is whole, and taking the step for each such server, are only tested.
- Asking for instructions changes no limit.
- Setting wishes saves just what was sent, and changes no pace, wait or other site's rate.
- The answer to `GET /sites/:site/wishes`, even a refusal, doesn't depend on another owner's wishes,
  unless an operator asks. That the route passes on its real caller is only tested. Crawlers can tell
  wishes from the rates that they're sent.

**Where the proofs stop:**
- They take the store's word for its tables and indexes. Those about sites, ceilings and keys cover
  data that this service's own changes made, starting from an empty store (src/validity.stet).
  Nothing checks that of the data that's read at startup.
- They don't rule out a panic, or a change that's too large for the store. Either saves nothing,
  so two huge hosts can stay in separate groups though a site connects them (see above).
- They don't cover a repeat under an `idempotency-key` header. It gets the first reply's rates, even
  after a stricter wish, a pause, a cut or a move to another crawler. That it goes to no other key,
  and leaves out instructions with a removed site, is only tested.
- They say that a limit never rises too fast, and not that it does recover. That's only tested.
- They say that trouble halves a limit. Where ceilings kept a group below its limit, that its visits
  fall too isn't proved of a whole report, and can fail just after a merge or a split (REVIEWS.md).
- They limit a group, not each of its servers. One server's part of the limit can rise at once,
  when its neighbors go quiet or leave.
- They end at the value that's handed to the JSON writer, and go by the service's clock. A crawler
  that doesn't ask again may follow a withdrawn instruction until its `ends`.

**Also checked on every change, which isn't saved if it fails** (src/rules.stet): the rules on shared
servers, slowdowns, waits, ceilings, who sets wishes, who removes sites and when a removal's week
starts.

**Only tested:**
- That valid requests are accepted, and that paging reaches all of a crawler's groups.
- That groups split just when nothing connects them, and that a retired crawler's groups are handed
  over.
- That no site goes twice ahead of one that's waiting for its turn (src/fairness.tests), what a group
  gets on a vacant server (src/arrivals.tests), and that a healthy host recovers however its addresses
  change (src/rotation.tests), all on generated histories. That a vacant server keeps its wait.
- A suspect's exact limit, that only its group's crawler raises or clears it and on what conditions,
  that a pause is no longer than was asked for, and that a group stays cut through splits and merges.
  Generated histories of two hosts are compared with a plain model (src/model.tests).
- That a removal leaves the rest of the group as a report of no addresses would, that lists and counts
  leave out the site and its emptied group, which group it comes back to, and that it's forgotten
  after a week. Starting that week for old data is tested as a step, and not through a real upgrade.
- Which addresses are one server, and which hour a moment is in.
- Signing in, that a caller holds its crawler's current key, who may use each route, verifying an
  owner, and that no other route shows wishes to another owner. The tests read an owner's file from
  fakes, not over real HTTPS.
- Crashes, races, and that trouble is saved on a full disk. Full memory isn't tested.
