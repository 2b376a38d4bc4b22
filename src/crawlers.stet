// The routes by which an operator manages the crawlers.
import codec
import error
import json { Json }
import server/auth
import server/http { Request, Response }
import server/verbs { Verbs }
import ./access { Operator }
import ./state { Crawler, CrawlerName, database }

pub fn add_routes(edit router: http.Router<Text>) { router.write("POST /crawlers", register) }

data NewCrawler is Json { name: CrawlerName }

fn register(operator: Operator, request: Request, new: NewCrawler) -> Response {
  key = auth.new_token()
  database.write(request, operator, (state, _) => {
    if state.crawlers.has(new.name) { fail error.conflict(code: "name_taken") }
    state.crawlers.insert(new.name, Crawler { key_hash: codec.hex(key.hash) })
    http.json_of(201, new).with_token("key", key)
  })
}
