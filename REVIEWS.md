# Reviews

Each review describes the program as it was then. Bugs 1, 2, 3 and 5 have since been mended, and so
have the points on a small server that gets 600, a removed name a year later, and a short Retry-After.
The rest still stand.

## 2027-01-08, at 618a7bb

### Bugs, worst first
A and B are servers. There's one crawler, and each case starts afresh. Bugs 1, 2 and 4 were seen on
the built server, and all four through the real routes on a simulated clock.

**1. Two sites whose shared address rotates never recover.**
- Input: shop.example and www.shop.example are on A. One refuses once, so the limit is 30. Their
  address then alternates between A and B. Every 30 seconds the crawler reports both on the current
  one, asks for instructions, and then reports a healthy visit to each, without `addresses`.
- Right: after ten minutes the limit rises by one a minute, to 140 after two hours. README.md
  promises that while all of it is assigned and visits are healthy, and NOTES.md lets a group come
  back to a server one above the limit that it left with. A lone site treated the same way gets 140.
- Seen: still 30 after two hours. With four servers in turn, a minute on each, a lone site reaches
  86 and the pair 58.

**2. A host that gains an unknown server each minute never recovers.**
- Input: a, b and c are on A, and a refuses once, so the limit is 30. Each minute, c is reported on
  A and one address that hasn't been seen before. Every 10 seconds the crawler asks for instructions
  and reports a healthy visit to b.
- Right: 35 after fifteen minutes, which is what it gets if c's addresses stay the same. README.md's
  conditions are met, and NOTES.md says only that an unknown server drops a group to at most 60.
- Seen: still 30. With a new address every 40 seconds, it's still 30 after two hours, and not 140.
  So it is if no site moves, but new sites keep being found on A, each with its own IPv6 /64.

**3. A cut can go by what a server's former site was given, so that a refusal slows nothing.**
- Input: x is on B, is given 60 visits, and is then reported with no addresses. Three days later, a
  is on A with a ceiling of 10, and is given 10. It's reported on A and B, and then refuses.
- Right: a limit of 5, and 5 visits next. NOTES.md: "If ceilings or own limits keep a group below its
  limit, a cut halves what its latest instruction first gave." That's what happens without x.
- Seen: `limit` and `own_limit` are 30, and the next instruction gives a 10 again.
- It goes the other way too. Give x a ceiling of 2 instead, and let a, with no owner, be first
  reported on B alone. Its limit is 60. A refusal before its first instruction makes that 1, not 30.

**4. A name that no longer resolves is still sent its visits, if it was alone in its group.**
- Input: a is on A, and is given 60. It's reported with `"addresses":[]`, and the crawler asks again.
- Right: nothing for a. NOTES.md says of an empty list that the site "then gets no visits".
- Seen: a has 60 again, until that instruction ends. This is minor, since that's under a minute.

### For the owner to decide
These follow the written rules or the server library's defaults, but could hurt. Each was seen.
- **A small server can still get a whole limit of 600.** Have 99 sites on A, and m on A and B, at
  600, so that B gets 6 visits a minute. If m is reported on B alone, it gets 60. But if it's
  reported on A alone and then on B alone, its next instruction has all 600.
- **A removed name can slow a host a year later** (the open question in NOTES.md). One that never
  resolved and never had trouble took a host from 600 to 60 on its return. A new name left it at 600.
- **A repeat under an `idempotency-key` sends withdrawn rates.** It still gave a site 60 visits after
  a ceiling of 0, and after a pause and a move to another crawler. Only a removal is left out.
- **A crawler that sends an `idempotency-key` with each request gets 429 after 100,000 in a day,**
  even for trouble and instructions. Reporting each visit to one group at 600 gets there in under
  three hours. Repeats of a large page get 409 once memory is half full. README.md gives neither.
- **Full memory stops crawling.** With 512 MiB, at about 590,000 sites and 20,000 idempotency keys,
  asking for instructions got 507. Trouble and a removal were still accepted, and it restarted.
- **A report or a removal that splits nothing can take 1.5 seconds,** in a change that other writes
  wait for. That was with 300,000 sites on each of A and B, when one of two sites on both left A.
  Their names sorted last. README.md warns only of merges and splits.
- **A stray address such as 127.0.0.1 counts as a shared server,** and merges unrelated hosts.

### Also tried, with nothing found
- 6,000 random reports and removals by twelve callers at once, checked against a separate model of
  the groups, their counts, and the id that a removal keeps. Every site was the same after a kill.
- Odd names, numbers and page sizes, IPv4 inside IPv6, strangers, wrong roles and repeated writes.
- Paging through 100,000 groups (1 second), and handing them to 1,000 crawlers (about 90 seconds, in
  the background). Instructions beside a group of 600,000 paused sites took 0.3 seconds.
- A journal cut in half, which is refused at startup.

Verifying an owner over real HTTPS wasn't tried.

## 2027-01-08, a second review, at 4d08f41
This looked where the first didn't: at turns, real HTTPS, old data and long runs. The code is the
same, so the four bugs above are still open.

### Bug
A and B are servers, and there's one crawler.

**5. Some of a host's sites never get a turn, if it keeps merging with a larger one and splitting off.**
- Input: blog000.example to blog099.example are on A, and shop000.example to shop089.example on B.
  Each minute, m.example is reported on A and B, and then on A alone, and the crawler asks for
  instructions. There's no trouble, and there are no wishes.
- Right: all 90 shops are visited about equally often. NOTES.md: "If there are more sites than
  visits, they take turns." If m stays on A, the first shop gets 25 visits in half an hour, and the
  last gets 24.
- Seen: every instruction for B has shop000 to shop059, and the other 30 get nothing. That was six
  in a row on the built server. After 1,440, through the real routes on a simulated clock and with
  healthy visits, the first shop had 1,440 visits, and those 30 still had none. Nothing warns of it.
- It happens with slower changes too. With 1,500 blogs and 1,000 shops, and m connecting them for
  five minutes in every ten, 467 sites got nothing in a day, and the first shop got 144 visits. If m
  stays on A, all are visited within half an hour.

### For the owner to decide
These follow the written rules or the server library's defaults, but could hurt. The one on memory was
seen on the built server, and the rest through the real routes on a simulated clock.
- **One site that always refuses with a short Retry-After can stop its host's recovery.** One of
  twenty sites refused with a `retry_after_s` of 30 at the start of each instruction, before any
  healthy report. The group was still at 30 after two hours. With a `retry_after_s` of 0 it was at 140.
- **Rare slow responses keep a large host slow for good,** since each comes from a new suspect. With
  2,003 sites, and one visit in 1,000 taking two seconds, it averaged 31 visits a minute over twelve
  hours, and was never above 46 after the first.
- **One site's owner can take other people's hosts from 600 to 1.** A lone site with a ceiling of 2
  refused once, and was then reported with two healthy hosts' addresses beside its own. Both were left
  at 1, even once the site was removed. Getting back takes ten hours, and no route shortens that.
- **A site that keeps joining and leaving two hosts wears both down, with no trouble.** Two hosts of
  three sites at 600 had 343 and 258 after one merge and split, and 60 each after four.
- **A clock that's briefly a year ahead stops a group for a year,** if an instruction is fetched
  meanwhile. A restart, a new key and removing the site didn't clear the wait. When that site was
  reported on another host, it stopped that one too.
- **Anyone who owns one site can fill the store,** since each newly verified key may store more
  idempotency keys. With 512 MiB, 120 keys from many addresses set wishes 1.2 million times in under
  two minutes. New sites and another owner's lower ceiling then got 507, until a restart. Instructions
  were still sent.
- **A site that refuses just after a regrouping can keep its rate.** Site a has a ceiling of 10 and is
  given 10, in a group that's given 60. It's split off alone and refuses, and is given 10 again. So it
  is if it was alone, and a site from a group at 60 has just moved in. This is bug 3's harm with no
  vacant server, but NOTES.md doesn't say whose latest instruction counts here.
- **A lone site that refuses once stays a suspect.** It still was one at 600, after a healthy day.

### Also tried, with nothing found
- Verifying owners over real HTTPS, on the loopback address with a test CA. It works, despite the
  build's warning about port 0. A byte order mark, CR LF, chunks and early hints are accepted. A wrong
  certificate, a redirect, a cut body, a file over 1,024 bytes and a fingerprint inside a page aren't.
- 400 slow verifications at once, which held up nothing else, a kill during one, repeated ones, and
  the limit of ten attempts on four cores. Misspelled, null and out-of-range wishes change nothing.
- Data from the builds at 7e4f2d7, 04c32f3 and ba53d01. Each opened with the same groups, wishes,
  instructions and stored replies, and all its sites could be removed. Those builds then won't start.
- Handing 30,000 groups to 30 crawlers, with moves and three kills meanwhile. Each site ended up with
  one instruction, and none started before its old one had ended.
- A data folder reached through a link, a second server on it, and replacing it while in use. Writes
  then get 503, so none is lost, though `/healthz` still says 200.
