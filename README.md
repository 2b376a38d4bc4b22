# Polite Crawler Territories

An HTTP service that divides websites among a search company's crawlers. Sites that share servers
form a group, which has one crawler and one limit, so their combined visits stay gentle.

A limit counts visits in a minute, and starts at 60. Each refusal, or response that takes 2 seconds
or more, halves it, down to 1. After ten minutes without trouble it rises by one a minute, up to 600,
as long as all of it is assigned and the group's crawler reports healthy visits.

## Running it
Build it with `stet build`, and then:

```sh
export OPERATOR_KEY=$(od -An -N24 -tx1 /dev/urandom | tr -d ' \n')
OPERATOR_TOKENS=ops:$OPERATOR_KEY tmp/main &
```

It listens on `HOST` (127.0.0.1) and `PORT` (8080), and keeps its data in the folder `DATA` (data).
Once it's listening, this registers a crawler, reports two sites on one server, and gets 15 visits
for each:

```sh
post() { curl -s "localhost:8080$2" -H "authorization: Bearer $1" --json "$3"; }
KEY=$(post "$OPERATOR_KEY" /crawlers '{"name":"east"}' | sed 's/.*"key":"\([^"]*\)".*/\1/')
post "$KEY" /reports '{"site":"a.example","addresses":["192.0.2.1"],"response_ms":80}'
post "$KEY" /reports '{"site":"b.example","addresses":["192.0.2.1"],"refused":true}'
post "$KEY" /instructions ''
```

## Routes
Keys are sent as bearer tokens. A list, including that of instructions, is `{"items", "next"}`, and
takes `?limit=` (up to 200) and `?from=`. Pass `next` as `from` until it's null, even after an empty
page.

| Who | Route | What it does |
|-|-|-|
| Crawler | `POST /reports` | Takes a `site`, and any of `addresses` (all that a lookup gave, up to 32), `response_ms` and `refused` |
| Crawler | `POST /instructions` | Lists the `visits` that each site may get between `starts` and `ends`. Asking again before `ends` repeats the instruction, and allows no more visits |
| Operator | `POST /crawlers`, `GET /crawlers` | Registers a `name` and returns its `key`, or lists the crawlers |
| Operator | `DELETE /crawlers/:name` | Retires a crawler, and gives its groups to the others |
| Operator | `GET /groups`, `/groups/:id`, `/groups/:id/sites`, `/sites/:site` | Shows the territories |
| Operator | `PUT /groups/:id/crawler` | Moves a group to another `crawler` |
| Anyone | `POST /owner-keys` | Returns a new `key` and its `fingerprint` |
| Anyone | `PUT /sites/:site/owner` | Takes a `fingerprint`. Its key becomes the site's owner if `https://SITE/.well-known/crawler-owner.txt` holds just that |
| Owner | `PUT /sites/:site/wishes` | Sets a `ceiling` (0 to 600 visits a minute) and `quiet_hours` (in UTC, so `[22,23]` is from 22:00 until midnight) |
| Owner or operator | `GET /sites/:site/wishes` | Shows them |
| Anyone | `GET /healthz` | Says whether the service is ready |

## What's proved, and what isn't
**Proved:**
- The rates assigned to a group's sites never add up to more than its limit. When a limit is
  divided, visits are only left over if every site that was chosen is at its ceiling.
- Moving a group to another crawler keeps its pace and its wait, and withdraws its rates. A group
  isn't given a new instruction until that wait is over.
- A group that absorbs another is no faster than either was, and waits as long as both.
- When a group is told of trouble, its limit at least halves (down to 1), and it's held for ten
  minutes. A healthy visit adds at most one, and then holds it for a minute.
- A new instruction never gives a site a rate above its owner's ceiling, or any visit if it touches
  a quiet hour. Telling which hour a moment is in is only tested.
- No route or job changes a site's wishes, except for its recorded owner. Signing in, and verifying
  who that owner is, are only tested.

**Checked on every change, which isn't saved if it fails** (src/rules.stet): sites that share a server
are in one group; a site keeps its slowdown and its wait through merges and splits; rates in force
only fall; limits only rise slowly; and new wishes apply to the instruction in force.

**Only tested:** that groups split when nothing connects them; which reports count as trouble, and
that they reach the right group; that sites take turns; vacant servers; retiring a crawler; who may
use each route; and crashes and races. Reading an owner's file has only been tested against fakes.
