# Notes

## Rules that must always hold
1. The rates assigned to a group's sites never add up to more than its limit.
2. Sites that share a server are in one group, and a group has one crawler.
3. Moving a group to another crawler keeps its slowdown and waits out the old instruction. So do
   merging and splitting it.
4. Trouble that rule 10 doesn't cover cuts a group's pace sharply, once for each instruction. Every
   limit, a group's or a site's own, only rises slowly.
5. My site is never assigned more than the ceiling that I asked for, or anything in my quiet hours.
6. Nobody but a site's verified owner can change its ceiling or its quiet hours.
7. After a split, no part's limit is above the old limit, or above the larger of 60 and its share.
8. An instruction that was sent to one key is never sent to another.
9. No site is assigned more than its own limit, or any visit during its pause, wherever it moves.
   Nothing shortens a pause.
10. While at most half of a group's sites are suspects, more trouble at one of them never lowers the
    group's limit or another site's rate.
11. A removed site is in no list, count or instruction, until a crawler reports its addresses again.
12. Only an operator can remove a site.
13. Removing a site changes no group but the one that it was in. Rules 3, 4 and 9 follow it for a
    week after its latest removal, and then it's forgotten.
14. Sites that move onto a vacant server start at most one visit a minute above the share that it
    remembers, unless their group is coming back whole.
15. Every site that may be visited gets its turn, however its group merges and splits.
16. A healthy host recovers, despite trouble that it's spared, an address that alternates or unknown
    servers, but never by more than one visit a minute.

## Other rules
- A site is one host name, in lower case with no final dot. So www.a.example and a.example are two
  sites, each with its own owner and wishes.
- A shared server is the same IPv4 address, or the same IPv6 /64. Sharing is transitive. A large CDN
  is treated like any other host, so its sites share one limit.
- A report replaces a site's addresses, so a crawler has to send all that its lookup gave.
- Any crawler may report any site's addresses or trouble. A site's first report needs its addresses.
  An empty list means that its name doesn't resolve, and it then gets no visits.
- Removing a site treats the rest of its group, and its servers, as a report of no addresses would.
  The site's owner and wishes stay, and can still be read and changed.
- A forgotten site comes back as a new one, with its owner and wishes. For a site that was removed
  in old data, the week starts at the upgrade.
- Within the week, a removed site that's reported again is grouped like a new one, so it never
  decides a group's id or crawler. But it's still a suspect, and paused, if it was. And it brings
  the slower pace and the wait that it left with, like a site that moves, even to the group that it
  was removed from. If it starts a group, that counts as cut if the one that it left did.
- A new group goes to the crawler with the fewest. A new crawler takes no groups from the others.
- In a merge or a split, the largest part keeps the group's id, and the result has that part's
  crawler. For this, a split's parts are compared before the site joins any further servers.
- Each part of a split gets its share of the old limit, by number of sites and rounded up, but at
  least 60, or the old limit if that's lower. For this, parts are counted with the site on its new
  servers, and only by the old group's sites. A merge, a new server or trouble in the same report
  then applies to the part's new limit.
- A site that leaves all of its group's servers is in no part and isn't counted. It takes the old
  limit along. If the others stay connected, they keep theirs.
- A site that moves onto another host brings its old group's slower pace, and a merge takes the
  slower pace. The host recovers from that as from any slowdown.
- A merge or a split that's past the store's limit on one change is refused, along with any trouble
  in its report. README.md has the size, and what the crawler should do.
- An instruction lasts one minute, and a group gets no new one until the old ones are over. When a
  limit falls, its rates are lowered or withdrawn in the same change, but a crawler that doesn't
  hear of that may carry on until the instruction ends.
- A limit starts at 60, and stays from 1 to 600. It rises by at most one a minute.
- Trouble is a refusal, or a response of 2 seconds or more. Unless the group is spared (rule 10), it
  cuts the group: the limit is halved, and held for ten minutes. Until the group has had a new
  instruction, another cut only renews the hold.
- The parts of a cut group count as cut, and so does a site that leaves it. A merged group does only
  if all its parts did, even if one is a single site that has moved in. Gaining a new site, or a
  server that has no sites, doesn't change whether a group counts as cut.
- A cut, a move and a split withdraw the instruction in force, and a merge or a new server may. A
  site that only moves among its group's servers withdraws nothing, unless that splits the group.
- A report that takes a site to another group, or merges groups, can slow the group but can't speed
  it up. Nor does it raise the site's own limit, or clear it.
- If ceilings or own limits keep a group below its limit, a cut halves what its latest instruction
  first gave. What a vacant server's former sites were given has no part in that.
- A group's limit doesn't rise while its instruction is withdrawn, or lowered by an owner. Trouble
  that the group is spared doesn't stop the rise, even if it lowers or pauses its suspect's rate.
  Nor do wishes that allow all that such trouble has left.
- Trouble makes a site a suspect, whose own limit works like a ceiling. It starts at the group's
  limit after the report, divided by its number of sites and rounded up. Later trouble lowers it to
  half of what the site was last given as a suspect, if anything, rounded down but at least 1.
- What a site was last given is its rate, before any lowering, in the latest instruction that had
  it. An instruction that leaves it out doesn't count.
- From ten minutes after a site's latest trouble, its own limit rises as a group's does, on healthy
  visits to that site. From an hour after, a healthy visit by the group's crawler clears the suspect
  instead, if it was last given less than its own limit then allowed. That instruction needn't still
  stand.
- For rule 10, sites and suspects are counted after the report's addresses are applied. A spared
  group's hold stays as it was.
- A refusal's `retry_after_s` pauses the site, for at most a day. Unless it's 0, the site's rate in
  force falls to 0, and it's left out of instructions that start during the pause. A pause goes on
  even if the suspect is cleared.
- A limit is shared evenly, and what a ceiling leaves goes to the other sites. If there are more
  sites than visits, they take turns. So a server's part of a limit may rise at once when its
  neighbors go quiet or leave.
- Turns go to the sites that have waited longest. A site keeps its place in line when it changes
  groups, and while it can't be visited. It loses it when an instruction with too few visits for all
  has it, even if that's then withdrawn. A new site joins the back of the line.
- A group that gains an unknown server drops to at most 60 visits a minute, but its next rise isn't
  put off. A healthy visit in that same report can't take it past 60, or past what a vacant server's
  share allows.
- For a week, a server that has lost its last site remembers its group's wait and hold, and that
  site's share of the limit, worked out as for a part of a split. A group that turns up there takes
  on all three. It may have one visit a minute more if it has one of the sites that the server
  remembers by name, or has just split from one. The group that left it, coming back whole, gets at
  most one above the limit that it left with.
- A group is whole if it has all the sites that it had, whatever its id now is and whatever it has
  gained. A server remembers just their number and eight names, so a group that has those eight, and
  has replaced any others that it lost, passes as whole.
- A server that fell vacant in old data remembers a share of at most 60, and its group by id alone.
- Instructions end by the service's clock, so crawlers' clocks have to agree with it. If it's set
  back, groups wait that much longer.
- An owner is verified by a file on the site, read once over HTTPS with no redirect. So a site
  without HTTPS can't be verified, and an owner stays until another is verified. That read doesn't
  count against the site's rate or its quiet hours.
- Setting wishes replaces both of them. Stricter ones apply at once, and looser ones from the next
  instruction. They stay when the owner changes, and can be set before a site is first reported.
- When the store is full, trouble is still recorded and groups are still handed over, for as long as
  its reserve lasts. Other writes may get 507, including stricter wishes and a request for
  instructions.
- One address may ask for ten owner keys or verifications in a minute.
- A retired crawler's groups wait if no other crawler is active.
- A name that's registered again gets a new key, and keeps the groups that haven't been handed over,
  with their limits and holds. The old key's instructions count as withdrawn, so the new key gets
  nothing for a group until its instruction ends.
- An `idempotency-key` header belongs to one key. If a new key reuses it, that's a new request.
- A repeat under an `idempotency-key` gets the first reply, less any instruction that has a site
  which is now removed. A repeated report doesn't bring a removed site back.
