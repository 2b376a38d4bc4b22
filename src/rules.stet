// The rules that every change has to follow, whichever route or job made it. A change that breaks
// one isn't saved.
import server/saved_state { Tx }
import ./state { State }

pub fn enforce(before: State, after: State, edit tx: Tx) {
  // A new table won't compile until it's listed here. Give it a rule, or write `name: _`.
  State { crawlers: _, sites, groups } = after

  one_group_per_server = sites.all_new_values(
    before.sites,
    site => site,
    site => {
      site.servers.all(server => {
        sites.count_by(it => it.server, server)
          == sites.count_by(it => it.server_and_group, (server, site.group))
      })
    },
  )
  tx.guard_rule("sites that share a server are in one group", one_group_per_server)

  groups_exist = sites.all_new_values(before.sites, site => site.group, id => groups.has(id))
    and groups.all_changes(before.groups, (id, _, _) => groups.has(id) or after.site_count(id) == 0)
  tx.guard_rule("every site is in a group", groups_exist)
  if not groups_exist { return }  // The other rules rely on this one.

  keeps_slowdown = sites.all_changes(before.sites, (name, old_site, new_site) => {
    old_site is none
      or new_site is not none and after.group_of(name).is_as_gentle_as(before.group_of(name))
  })

  tx.guard_rule("a site keeps its slowdown and its wait wherever it goes", keeps_slowdown)
}
