# Notes

## Open questions about the spec
- **What about an instruction that a crawler already holds?** The service can't reach into a
  crawler. When a limit falls, it lowers or withdraws the assigned rates in the same change, but a
  crawler that doesn't hear of it carries on until the instruction ends. So instructions last just
  one minute, and a group gets no new one until the old ones are over.
- **What is a shared server?** The same IPv4 address, or the same IPv6 /64, since hosts often give
  each site its own address in one /64. Sharing is transitive. A large CDN is treated like any other
  host, so its sites share one limit.
- **Does a report add to a site's addresses, or replace them?** It replaces them, so a crawler has
  to send all that its lookup gave. Keeping old addresses for a while would suit rotating DNS
  better, but every site that changed hosts would tie the two hosts together.
- **Should one site be able to slow a whole host?** It can. A merge takes the slower pace, even if
  that comes from a single site that has moved in, and a site that points its name at someone else's
  address joins their group. We chose to err on the gentle side.
- **How is an owner verified?** By a file on the site, read once over HTTPS with no redirect. So a
  site without HTTPS can't be verified, and an owner stays until another is verified. That read
  isn't counted against the site's rate or its quiet hours, and strangers can cause ten a minute
  from each address that they have. A limit for each site would let them lock its owner out.
- **Should a full store still take stricter wishes?** They may get 507. Letting them use the reserve
  would let anyone who has a site use up what's kept for trouble.
- **How large can groups get?** A merge or a split rewrites the smaller side in one change, and all
  other writes wait for it. That takes a second for each 100,000 sites with one address. Past about
  600,000, or far fewer if they have many addresses or memory is short, the report gets 413, 422 or
  507 and the groups stay as they were. Any trouble in it is lost too, unless the crawler reports
  that again without the addresses. Regrouping in batches would lift the limit and the wait, but a
  server would be in two groups meanwhile.
- **How sharp, and how slow?** The spec gives no numbers. Ours are in src/pace.stet.

## Rules that must always hold
1. The rates assigned to a group's sites never add up to more than its limit.
2. Sites that share a server are in one group, and a group has one crawler.
3. Moving a group to another crawler keeps its slowdown and waits out the old instruction. So do
   merging and splitting it.
4. Trouble cuts a group's pace sharply, and the pace only comes back slowly.
5. My site is never assigned more than the ceiling that I asked for, or anything in my quiet hours.
6. Nobody but a site's verified owner can change its ceiling or its quiet hours.
7. After a split, no part's limit is above the old limit, or above the larger of 60 and its share.
8. An instruction that was sent to one key is never sent to another.

## Other rules
- A site is one host name, in lower case with no final dot. So www.a.example and a.example are two
  sites, each with its own owner and wishes.
- Any crawler may report any site's addresses or trouble. A site's first report needs its addresses.
  An empty list means that its name doesn't resolve, and it then gets no visits.
- A new group goes to the crawler with the fewest. In a merge or a split, the largest part keeps the
  group's id, and the result has that part's crawler. A new crawler takes no groups from the others.
- Each part of a split gets its share of the old limit, by number of sites and rounded up, but at
  least 60, or the old limit if that's lower. Parts are counted with the site on its new servers, and
  only by the old group's sites. A merge, a new server or trouble in that report then applies to it.
- A site that leaves all of its group's servers is in no part and isn't counted. It takes the old
  limit along. If the others stay connected, they keep theirs.
- Trouble, a move and a split withdraw the instruction in force, and a merge or a new server may. A
  site that only moves among its group's servers withdraws nothing, unless that splits the group.
- A report that takes a site to another group, or merges groups, can slow the group but can't speed
  it up.
- If ceilings keep a group below its limit, trouble halves what its latest instruction first gave.
- A limit doesn't rise while its instruction is withdrawn, or lowered by an owner.
- A limit is shared evenly, and what a ceiling leaves goes to the other sites. If there are more
  sites than visits, they take turns.
- A group that gains an unknown server drops to at most 60 visits a minute. A server that has lost
  its last site keeps its slowdown for a week, for any other group that turns up there. The group
  that left it comes back at no more than one visit a minute above the limit that it left with.
- Instructions end by the service's clock, so crawlers' clocks have to agree with it. If it's set
  back, groups wait that much longer.
- Setting wishes replaces both of them. Stricter ones apply at once, and looser ones from the next
  instruction. They stay when the owner changes, and can be set before a site is first reported.
- When the store is full, trouble is still recorded and groups are still handed over, for as long as
  its reserve lasts. Other writes may get 507, including a request for instructions.
- One address may ask for ten owner keys or verifications in a minute.
- A retired crawler's groups wait if no other crawler is active.
- A name that's registered again gets a new key, and keeps the groups that haven't been handed over,
  with their limits and holds. The old key's instructions count as withdrawn, so the new key gets
  nothing for a group until its instruction ends.
- An `idempotency-key` header belongs to one key. If a new key reuses it, that's a new request.
