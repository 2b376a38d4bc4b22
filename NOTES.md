# Notes

## Open questions about the spec
- **What about an instruction that a crawler already holds?** The service can't reach into a
  crawler. When a limit falls, it lowers or withdraws the assigned rates in the same change, but a
  crawler that doesn't hear of it carries on until the instruction ends. So instructions last just
  one minute, and a group gets no new one until the old ones are over.
- **What is a shared server?** The same IPv4 address, or the same IPv6 /64, since hosts often give
  each site its own address in one /64. Sharing is transitive. A large CDN is treated like any other
  host, so its sites share one limit.
- **Does a report add to a site's addresses, or replace them?** It replaces them, so a crawler has
  to send all that its lookup gave. Keeping old addresses for a while would suit rotating DNS
  better, but every site that changed hosts would tie the two hosts together.
- **How sharp, and how slow?** The spec gives no numbers. Ours are in src/pace.stet.

## Rules that must always hold
1. The rates assigned to a group's sites never add up to more than its limit.
2. Sites that share a server are in one group, and a group has one crawler.
3. Moving a group to another crawler keeps its slowdown and waits out the old instruction. So do
   merging and splitting it.
4. Trouble cuts a group's pace sharply, and the pace only comes back slowly.
5. My site is never assigned more than the ceiling that I asked for, or anything in my quiet hours.
6. Nobody but a site's verified owner can change its ceiling or its quiet hours.
