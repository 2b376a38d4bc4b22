# Reviews

## 2027-01-08, at 618a7bb

### Bugs, worst first
A and B are servers. There's one crawler, and each case starts afresh. Bugs 1, 2 and 4 were seen on
the built server, and all four through the real routes on a simulated clock.

**1. Two sites whose shared address rotates never recover.**
- Input: shop.example and www.shop.example are on A. One refuses once, so the limit is 30. Their
  address then alternates between A and B. Every 30 seconds the crawler reports both on the current
  one, asks for instructions, and then reports a healthy visit to each, without `addresses`.
- Right: after ten minutes the limit rises by one a minute, to 140 after two hours. README.md
  promises that while all of it is assigned and visits are healthy, and NOTES.md lets a group come
  back to a server one above the limit that it left with. A lone site treated the same way gets 140.
- Seen: still 30 after two hours. With four servers in turn, a minute on each, a lone site reaches
  86 and the pair 58.

**2. A host that gains an unknown server each minute never recovers.**
- Input: a, b and c are on A, and a refuses once, so the limit is 30. Each minute, c is reported on
  A and one address that hasn't been seen before. Every 10 seconds the crawler asks for instructions
  and reports a healthy visit to b.
- Right: 35 after fifteen minutes, which is what it gets if c's addresses stay the same. README.md's
  conditions are met, and NOTES.md says only that an unknown server drops a group to at most 60.
- Seen: still 30. With a new address every 40 seconds, it's still 30 after two hours, and not 140.
  So it is if no site moves, but new sites keep being found on A, each with its own IPv6 /64.

**3. A cut can go by what a server's former site was given, so that a refusal slows nothing.**
- Input: x is on B, is given 60 visits, and is then reported with no addresses. Three days later, a
  is on A with a ceiling of 10, and is given 10. It's reported on A and B, and then refuses.
- Right: a limit of 5, and 5 visits next. NOTES.md: "If ceilings or own limits keep a group below its
  limit, a cut halves what its latest instruction first gave." That's what happens without x.
- Seen: `limit` and `own_limit` are 30, and the next instruction gives a 10 again.
- It goes the other way too. Give x a ceiling of 2 instead, and let a, with no owner, be first
  reported on B alone. Its limit is 60. A refusal before its first instruction makes that 1, not 30.

**4. A name that no longer resolves is still sent its visits, if it was alone in its group.**
- Input: a is on A, and is given 60. It's reported with `"addresses":[]`, and the crawler asks again.
- Right: nothing for a. NOTES.md says of an empty list that the site "then gets no visits".
- Seen: a has 60 again, until that instruction ends. This is minor, since that's under a minute.

### For the owner to decide
These follow the written rules or the server library's defaults, but could hurt. Each was seen.
- **A small server can still get a whole limit of 600.** Have 99 sites on A, and m on A and B, at
  600, so that B gets 6 visits a minute. If m is reported on B alone, it gets 60. But if it's
  reported on A alone and then on B alone, its next instruction has all 600.
- **A removed name can slow a host a year later** (the open question in NOTES.md). One that never
  resolved and never had trouble took a host from 600 to 60 on its return. A new name left it at 600.
- **A repeat under an `idempotency-key` sends withdrawn rates.** It still gave a site 60 visits after
  a ceiling of 0, and after a pause and a move to another crawler. Only a removal is left out.
- **A crawler that sends an `idempotency-key` with each request gets 429 after 100,000 in a day,**
  even for trouble and instructions. Reporting each visit to one group at 600 gets there in under
  three hours. Repeats of a large page get 409 once memory is half full. README.md gives neither.
- **Full memory stops crawling.** With 512 MiB, at about 590,000 sites and 20,000 idempotency keys,
  asking for instructions got 507. Trouble and a removal were still accepted, and it restarted.
- **A report or a removal that splits nothing can take 1.5 seconds,** in a change that other writes
  wait for. That was with 300,000 sites on each of A and B, when one of two sites on both left A.
  Their names sorted last. README.md warns only of merges and splits.
- **A stray address such as 127.0.0.1 counts as a shared server,** and merges unrelated hosts.

### Also tried, with nothing found
- 6,000 random reports and removals by twelve callers at once, checked against a separate model of
  the groups, their counts, and the id that a removal keeps. Every site was the same after a kill.
- Odd names, numbers and page sizes, IPv4 inside IPv6, strangers, wrong roles and repeated writes.
- Paging through 100,000 groups (1 second), and handing them to 1,000 crawlers (about 90 seconds, in
  the background). Instructions beside a group of 600,000 paused sites took 0.3 seconds.
- A journal cut in half, which is refused at startup.

Verifying an owner over real HTTPS wasn't tried.
