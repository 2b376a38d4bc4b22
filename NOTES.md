# Notes

## Rules that must always hold
1. The rates assigned to a group's sites never add up to more than its limit.
2. Sites that share a server are in one group, and a group has one crawler.
3. Moving a group to another crawler keeps its slowdown and waits out the old instruction. So do
   merging and splitting it.
4. Trouble that rule 10 doesn't cover cuts a group's pace sharply, once for each instruction. Every
   limit, a group's or a site's own, only rises slowly.
5. My site is never assigned more than the ceiling that I asked for, or anything in my quiet hours.
6. Nobody but a site's verified owner can change its ceiling or its quiet hours.
7. After a split, no part's limit is above the old limit, or above the larger of 60 and its share.
8. An instruction that was sent to one key is never sent to another.
9. No site is assigned more than its own limit, or any visit during its pause, wherever it moves.
   Nothing shortens a pause.
10. While at most half of a group's sites are suspects, more trouble at one of them never lowers the
    group's limit or another site's rate.
11. A removed site is in no list, count or instruction, until a crawler reports its addresses again.
12. Only an operator can remove a site.
13. Removing a site changes no group but the one that it was in. Rules 3, 4 and 9 follow it for a
    week after its latest removal, and then it's forgotten.
14. Sites that move onto a vacant server start at most one visit a minute above the share that it
    remembers, unless their group is coming back whole.
15. Every site that may be visited gets its turn, however its group merges and splits.
16. A healthy host recovers, despite trouble that it's spared, an address that alternates or unknown
    servers, but never by more than one visit a minute.

## Other rules
README.md introduces the terms. "Old data" is what an earlier version of the service stored.

### Sites and servers
- A site is one host name, in lower case with no final dot. So www.a.example and a.example are two
  sites, each with its own owner and wishes.
- A shared server is the same IPv4 address, or the same IPv6 /64, and sharing is transitive. A large
  CDN counts like any other, and so does a stray address such as 127.0.0.1.
- Any crawler may report any site's addresses or trouble. A site's first report needs its addresses,
  and later ones replace them.
- A site that's reported with an empty list of addresses gets no visits. But if it was alone in its
  group, it's still sent those of the instruction in force, until that ends.

### Instructions and turns
- A group gets no new instruction until its old ones are over. When a limit falls, its rates are
  lowered or withdrawn at once, but a crawler that doesn't ask again may carry on until the end.
- A cut, a move to another crawler and a split withdraw the instruction in force, and a merge or a
  new server may. A site that moves among its group's servers without splitting it withdraws
  nothing.
- A limit is shared evenly, and what a ceiling leaves goes to the other sites. So one server's part
  of it may rise at once when its neighbors go quiet or leave.
- If there are more sites than visits, those that have waited longest get a turn. They then go to
  the back of the line, even if the instruction is withdrawn. A new site starts at the back. A site
  keeps its place when it changes groups, and while it can't be visited.
- Instructions end by the service's clock, so crawlers' clocks have to agree with it. If it's set
  back, groups wait that much longer. So an instruction that's fetched while it's a year ahead holds
  its group for that year.

### Cuts and rises
- Unless the group is *spared* (rule 10), trouble *cuts* it: the limit is halved, down to 1, and
  *held* from rising for ten minutes. Until its next instruction, another cut only renews the hold.
- If ceilings or own limits keep a group below its limit, a cut halves what its latest instruction
  first gave. Just after a merge or a split, that may count other sites' visits, so a site with a
  low ceiling can keep its rate after a refusal. A vacant server's former sites never count.
- A healthy visit by a group's crawler raises its limit by one, and holds it for a minute. It
  doesn't if the limit is held, or if the latest instruction gave less than all of it, was withdrawn
  or was lowered by an owner. Spared trouble doesn't stop a rise, even if it lowers or pauses its
  suspect's rate, and nor do wishes that allow all that it has left.
- A report that takes a site to another group, or merges groups, raises no limit and clears no
  suspect.
- Rare slow responses keep a large host slow, since each comes from a site that isn't yet a suspect.

### Suspects and pauses
- A suspect's own limit works like a ceiling. It starts at the group's limit after the report,
  divided by its number of sites and rounded up. Later trouble lowers it to half of what the site
  was last given as a suspect, if anything, rounded down but at least 1.
- What a site was *last given* is its rate, before any lowering, in the latest instruction that had
  it, even if that no longer stands.
- From ten minutes after a site's latest trouble, its own limit rises as a group's does, on healthy
  visits to that site. From an hour after, a healthy visit by the group's crawler clears the suspect
  instead, if it was last given less than its own limit then allowed. So a lone site, which is given
  all of its own limit, can stay a suspect at 600.
- For rule 10, sites and suspects are counted after the report's addresses are applied. Spared
  trouble doesn't renew the group's hold.
- A refusal's `retry_after_s` pauses the site, for at most a day. Unless it's 0, the site's rate in
  force falls to 0, and it's left out of instructions that start during the pause. A pause goes on
  even if the suspect is cleared.

### Merges and splits
- The largest part keeps the group's id, and the result has that part's crawler. For this, a split's
  parts are compared before the site joins any further servers.
- Each part of a split gets its *share* of the old limit, by number of sites and rounded up, but at
  least 60, or the old limit if that's lower. For this, parts are counted with the site on its new
  servers, and only by the old group's sites. A merge, a new server or trouble in the same report
  then applies to the part's new limit.
- A site that leaves all of its group's servers is in no part and isn't counted. It takes the old
  limit along. If the others stay connected, they keep theirs.
- A merge takes the slower pace, even if that's a single site's, and recovers as from any slowdown.
  So one slowed site slows every host that it's reported on, and repeated merges and splits wear
  limits down to 60.
- The parts of a cut group count as cut, and so does a site that leaves it. A merged group does only
  if all its parts did, even if one is a single site that has moved in. Gaining a new site, or a
  server that has no sites, doesn't change whether a group counts as cut.

### Servers that have no sites
- For a week after it loses its last site, a server is *vacant*. It remembers its group's wait and
  hold, and that site's share of the limit, and a group that turns up there takes on all three. The
  group may have one visit a minute more if it has one of the sites that the server remembers by
  name, or has just split from one.
- The group that left it, coming back *whole*, gets at most one above the limit that it left with.
  It's whole if it has all the sites that it had, whatever its id now is and whatever it has gained.
  The server remembers just their number and eight names, so a group that has those eight, and has
  replaced any others that it lost, passes as whole.
- A server that fell vacant in old data remembers a share of at most 60, and its group by id alone.
- Any other server with no sites is *unknown*. A group that gains one drops to at most 60, but its
  next rise isn't put off.
- A healthy visit in the report that gains a server can't take the group past that 60, or past what
  a vacant server's share allows.

### Removed sites
- A removal treats the rest of the group, and the site's servers, as a report of no addresses would.
  The site's owner and wishes stay, even once it's forgotten, and can still be read and changed.
- A removed site that's reported again is grouped like a new one, so it never decides a group's id
  or crawler. Within its week, it brings its own limit, pause, slower pace and wait, even to the
  group that it was removed from. If it starts a group, that counts as cut if the one that it left
  did.
- For a site that was removed in old data, the week starts at the upgrade.

### Crawlers
- A new group goes to the crawler with the fewest, and a new crawler takes none from the others. A
  retired crawler's groups wait if no other crawler is active.
- A name that's registered again keeps the groups that haven't been handed over, with their limits
  and holds. The old key's instructions count as withdrawn.

### Owners
- An owner's file is read once, with no redirect. So a site without HTTPS can't be verified, and an
  owner stays until another is. That read doesn't count against the site's rate or its quiet hours.
- One address may ask for ten owner keys or verifications in a minute.
- Setting wishes replaces both of them. Stricter ones apply at once, and looser ones from the next
  instruction. They stay when the owner changes, and can be set before a site is first reported.
  Crawlers can tell them from the rates that they're sent.

### Repeated requests, and a full store
- A repeat under an `idempotency-key` header gets the first reply, even if its rates have since been
  lowered or withdrawn. It only leaves out an instruction that has a site which is now removed. A
  repeated report doesn't bring a removed site back.
- An idempotency key belongs to the bearer key that sent it. If a new one reuses it, that's a new
  request.
- A crawler gets 429 after 100,000 idempotency keys in a day, even for trouble. Such keys can fill
  memory, and so can an owner's.
- When the store is full, trouble is still recorded and groups are still handed over, for as long as
  its reserve lasts. Other writes may get 507, including stricter wishes and a request for
  instructions. So full memory stops the crawling.
