// The routes by which an operator manages the crawlers.
import codec
import error
import json { Json }
import server/auth
import server/http { Request, Response }
import server/verbs { Verbs }
import ./access { Operator }
import ./paging { Page, PageWanted }
import ./state { Crawler, CrawlerName, database }

pub fn add_routes(edit router: http.Router<Text>) {
  router.write("POST /crawlers", register)
  router.read("GET /crawlers", list)
  router.write("DELETE /crawlers/:name", retire)
}

data NewCrawler is Json { name: CrawlerName }

// A retired crawler's name can be registered again, which is how it gets a new key.
fn register(operator: Operator, request: Request, new: NewCrawler) -> Response {
  key = auth.new_token()
  database.write(request, operator, (state, _) => {
    var key_number = 0
    if state.crawlers.get(new.name) is some(crawler) {
      if not crawler.is_retired() { fail error.conflict(code: "name_taken") }
      key_number = crawler.key_number + 1
    }

    state.crawlers.put(new.name, Crawler { key_hash: codec.hex(key.hash), key_number })
    http.json_of(201, new).with_token("key", key)
  })
}

data CrawlerView is Json { name: Text, retired: Bool, groups: Int }

fn list(_: Operator, request: Request, wanted: PageWanted) -> Page<CrawlerView> {
  database.read(request, state => {
    page = state.crawlers.all().page(wanted.from, wanted.limit, (name, crawler) => {
      CrawlerView { name, retired: crawler.is_retired(), groups: state.group_count(name) }
    })

    Page { items: page.items, next: page.next }
  })
}

fn retire(operator: Operator, request: Request, name: Str) -> Response {
  database.write(request, operator, (state, tx) => {
    crawler = error.found(state.crawlers.get(name))
    state.crawlers.put(name, Crawler { ..crawler, key_hash: none, next_handover: tx.now })
    http.empty(204)
  })
}
