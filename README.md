# Polite Crawler Territories

A search company's crawlers can overwhelm a small hosting provider by visiting many of its sites at
once. This HTTP service prevents that. Crawlers report what they find at each site, and the service
tells them how many visits each site may get in the next minute.

## How it works
- Sites that share servers form a **group**. Groups merge and split as their sites move.
- Each group has one crawler, and a **limit** on its visits in a minute, which starts at 60.
- An **instruction** shares that limit among the group's sites for one minute.
- **Trouble** is a refusal, or a response that takes 2 seconds or more. It halves the limit, which
  healthy visits then slowly raise again, as far as 600.
- Trouble also makes its site a **suspect**, with a limit of its own, so that more trouble there
  needn't slow its neighbors.
- A site's verified owner can set **wishes**, which are a ceiling on its visits and quiet hours.

[NOTES.md](NOTES.md) has the exact rules, and the cases that they handle badly.

## Running it
Paste this into a shell in the project's folder. It builds and starts the service, registers a
crawler, reports two sites on one server, and asks for instructions. The first build takes a minute
or two.

```sh
stet build
OPERATOR_KEY=$(od -An -N24 -tx1 /dev/urandom | tr -d ' \n')
DATA=$(mktemp -d) OPERATOR_TOKENS=ops:$OPERATOR_KEY tmp/main > example.log 2>&1 &
SERVICE=$!
curl -s -o /dev/null --retry 5 --retry-connrefused 127.0.0.1:8080/healthz

post() { curl -s -w '\n' "127.0.0.1:8080$2" -H "authorization: Bearer $1" --json "$3"; }
KEY=$(post "$OPERATOR_KEY" /crawlers '{"name":"east"}' | sed 's/.*"key":"\([^"]*\)".*/\1/')
post "$KEY" /reports '{"site":"a.example","addresses":["192.0.2.1"],"response_ms":80}'
post "$KEY" /reports '{"site":"b.example","addresses":["192.0.2.1"],"refused":true}'
post "$KEY" /instructions ''
kill $SERVICE
```

The last reply has the instruction, on one line and with its own id and times. The refusal has
halved the group's limit, so each site may be visited 15 times before `ends`:

```json
{
  "items": [
    {
      "group": "GROUP",
      "limit": 30,
      "starts": "2027-01-08T12:00:00.250Z",
      "ends": "2027-01-08T12:01:00.250Z",
      "sites": [{"site": "a.example", "visits": 15}, {"site": "b.example", "visits": 15}]
    }
  ],
  "next": null
}
```

The service listens on `HOST` (127.0.0.1) and `PORT` (8080), and keeps its data in the folder `DATA`
(data). Behind a proxy, set `STET_BEHIND_PROXY=https`, or all owners share one address's limit on
attempts.

## Routes
Keys are sent as bearer tokens. A list, including that of instructions, is `{"items", "next"}`, and
takes `?limit=` (up to 200) and `?from=`. Pass `next` as `from` until it's null, even after an empty
page.

| Who | Route | What it does |
|-|-|-|
| Crawler | `POST /reports` | Takes a `site`, and any of `addresses` (all that a lookup gave, up to 32), `response_ms` and `refused`. A refusal may have `retry_after_s`. Returns the site |
| Crawler | `POST /instructions` | Lists the `visits` that each site may get between `starts` and `ends`. Asking again before `ends` repeats the instruction, and allows no more visits |
| Operator | `POST /crawlers`, `GET /crawlers` | Registers a `name` and returns its `key`, or lists the crawlers |
| Operator | `DELETE /crawlers/:name` | Retires a crawler, and gives its groups to the others. To replace a key, register the name again. The new key waits out the old one's instructions |
| Operator | `GET /groups`, `/groups/:id`, `/groups/:id/sites`, `/sites/:site` | Shows the territories. A group has its number of `suspects`. A site has its group's `limit`, and its `own_limit` and `paused_until`, which are null if it has none now |
| Operator | `DELETE /sites/:site` | Removes a site, which may split its group. A later report with `addresses` adds it again, with any slowdown or pause that it had, or after a week as a new site |
| Operator | `PUT /groups/:id/crawler` | Moves a group to another `crawler` |
| Anyone | `POST /owner-keys` | Returns a new `key` and its `fingerprint` |
| Anyone | `PUT /sites/:site/owner` | Takes a `fingerprint`. Its key becomes the site's owner if `https://SITE/.well-known/crawler-owner.txt` holds just that |
| Owner | `PUT /sites/:site/wishes` | Sets a `ceiling` (0 to 600 visits a minute) and `quiet_hours` (in UTC, so `[22,23]` is from 22:00 until midnight) |
| Owner or operator | `GET /sites/:site/wishes` | Shows them |
| Anyone | `GET /healthz` | Says whether the service is ready |

## Very large groups
A merge or a split rewrites the sites on its smaller side in one change. All other writes wait for
it, one to three seconds for each 100,000 sites with one address, and up to 20 seconds.

The store's limit is about 600,000 such sites, or far fewer if they have many addresses or memory is
short. Past it, the report gets 413, 422 or 507 and the groups stay as they were. Any trouble in
that report is lost too, so the crawler should report it again without `addresses`. A removal that
splits a group takes as long, and has the same limit.

A report or a removal that splits nothing can still be slow. One took 1.5 seconds in a group of
600,000 sites.

Sites that are paused or quiet stay at the front of their group's line, and each of its instructions
has to pass them. That takes about a tenth of a second for each 100,000.

## What's proved
`stet prove` shows that no route or job can break these rules (`State.rules` in src/state.stet, and
the claim on `Group`):
- Every site is in a group, and sites that share a server are in the same one.
- The rates of a group's sites never add up to more than its limit.
- No instruction, even one that's in force, gives a site more than its owner's wishes, its own limit
  or its pause allow. Only its recorded owner changes those wishes, and nothing shortens a pause.
- A site that changes crawlers or groups keeps its slowdown, and waits out its old instruction.
- An instruction's rates can only fall, and it never passes to another key.
- A limit rises by at most one at a time, and is then held for a minute. A group's only rises if all
  of it counts as assigned. A suspect's doesn't rise within ten minutes of its trouble, and the
  suspect isn't cleared within an hour.
- Only an operator removes a site. It's then in no group or instruction, and it keeps its slowdown,
  wait, own limit and pause for a week.

It also shows these of a single request:
- A crawler is sent only its own groups' instructions, as they stand, and only for its current key.
- A new instruction has some visits if any site may be visited, and shares them evenly, up to a cap
  for each site. Whose turn it is, and that no cap is lower than it need be, are only tested.
- Trouble makes its site a suspect, pauses it if asked, and holds it to half of what it's recorded
  as last given (down to 1). Recording that is only tested.
- While at most half of a group's sites are suspects, more trouble at one of them slows no other
  site. Other trouble withdraws the group's rates, holds its limit for ten minutes, and at least
  halves it (down to 1) unless it's marked as already cut. That a suspect's new addresses are
  applied first is only tested.
- A report only raises a group's limit if it's of a healthy visit by the group's own crawler.
- A removal changes no other group, and a report only brings back its own site, with addresses.
- The limit that's worked out for a part of a split is its share. A group that's put on an unknown
  server is left at 60 or less. On a vacant one, it's left at most one above the server's share, or
  above its old limit if it's found to be whole. Counting the sites, finding a server's share,
  telling that a group is whole, and applying all this to each part and server are only tested.
- `GET /sites/:site/wishes` tells an owner nothing of another's wishes. That the route passes on its
  real caller is only tested.

The proofs take the store's word for its tables and indexes, and go by the service's clock. They
cover data that the service's own changes made, which nothing checks at startup, and they end before
a reply is written as JSON. They don't cover a repeat under an `idempotency-key`. Nor do they rule
out a panic or a change that's too large, though either saves nothing. That a group's line yields
enough sites, each once, is checked on every call.

## What's only tested
`stet test --scripts` checks the rest, partly by comparing generated histories with plain models:
- Valid requests are accepted, and paging reaches all of a crawler's groups.
- Groups split just when nothing connects them, and a retired crawler's groups are handed over.
- Every site gets its turn, and a healthy host recovers however its addresses change.
- A suspect's limit and pause are just what the rules say, and only its group's crawler raises or
  clears it. A group stays cut through splits and merges, and a vacant server keeps its wait.
- A removed site is left out of lists, counts and repeated instructions, comes back to the right
  group, and is forgotten after a week. Starting that week for old data is tested as a step, and not
  through a real upgrade.
- The right addresses count as one server, and a moment falls in the right hour.
- Callers sign in and use only their own routes, and owners are verified. The tests read an owner's
  file from fakes, and not over real HTTPS.
- The data outlasts crashes and races, and trouble is saved on a full disk. Full memory isn't
  tested.

A test runs either the real server, with the helpers in src/scene.tests, or just its data and rules,
with those in src/world.tests.
