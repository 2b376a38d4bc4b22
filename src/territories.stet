// The routes by which an operator oversees the groups and their sites.
import error
import json { Json }
import server/http { Request, Response }
import server/verbs { Verbs }
import ./access { Operator }
import ./grouping
import ./pace { Limit }
import ./paging { Page, PageWanted }
import ./removals
import ./site { SiteName }
import ./state { CrawlerName, State, database }

pub fn add_routes(edit router: http.Router<Text>) {
  router.read("GET /groups", list_groups)
  router.read("GET /groups/:id", show_group)
  router.read("GET /groups/:id/sites", list_sites)
  router.write("PUT /groups/:id/crawler", move_group)
  router.read("GET /sites/:site", show_site)
  router.with(grouping.route_options, routes => routes.write("DELETE /sites/:site", remove_site))
}

data GroupView is Json {
  id: Text,
  crawler: Text,
  sites: Int,
  suspects: Int,
  limit: Limit,
  busy_until: Moment,
}

fn view_group(state: State, id: Str) -> GroupView {
  group = error.found(state.groups.get(id))
  GroupView {
    id,
    crawler: group.crawler,
    sites: state.site_count(id),
    suspects: state.suspect_count(id),
    limit: group.pace.limit,
    busy_until: group.busy_until,
  }
}

pub data SiteView {
  site: Text,
  servers: List<Text>,
  group: Text,
  crawler: Text,
  limit: Limit,
  own_limit: Limit?,
  paused_until: Moment?,
}

pub SiteView is Json { writes_null = true }

pub fn view_site(state: State, name: Str, now: Moment) -> SiteView {
  site = error.found(state.sites.get(name))
  group = state.group(site.group)
  SiteView {
    site: name,
    servers: site.servers,
    group: site.group,
    crawler: group.crawler,
    limit: group.pace.limit,
    own_limit: site.suspect?.pace.limit,
    paused_until: if site.is_paused(now) { site.paused_until } else { none },
  }
}

fn list_groups(_: Operator, request: Request, wanted: PageWanted) -> Page<GroupView> {
  database.read(request, state => {
    page = state.groups.all().page(wanted.from, wanted.limit, (id, _) => view_group(state, id))
    Page { items: page.items, next: page.next }
  })
}

fn show_group(_: Operator, request: Request, id: Str) -> GroupView {
  database.read(request, state => view_group(state, id))
}

fn list_sites(_: Operator, request: Request, id: Str, wanted: PageWanted) -> Page<SiteView> {
  now = Clock.now()
  database.read(request, state => {
    if not state.groups.has(id) { fail error.not_found() }
    members = state.sites.all_with_key(it => it.group, id)
    page = members.page(wanted.from, wanted.limit, (name, _) => view_site(state, name, now))
    Page { items: page.items, next: page.next }
  })
}

data Destination is Json { crawler: CrawlerName }

fn move_group(operator: Operator, request: Request, id: Str, to: Destination) -> Response {
  database.write(request, operator, (state, _) => {
    if not state.groups.has(id) { fail error.not_found() }
    if not state.is_active(to.crawler) { fail error.conflict(code: "no_such_crawler") }
    state.edit_group(id, group => group.move_to(to.crawler))
    http.json_of(200, view_group(state, id))
  })
}

fn show_site(_: Operator, request: Request, site: SiteName) -> SiteView {
  now = Clock.now()
  database.read(request, state => view_site(state, site, now))
}

fn remove_site(operator: Operator, request: Request, site: SiteName) -> Response {
  database.write(request, operator, (state, tx) => {
    access.require_operator(tx.role)
    if not state.sites.has(site) { fail error.not_found() }
    removals.remove(edit state, edit tx, site)
    http.empty(204)
  })
}
