// The stored data, and the rules that every change to it has to follow.
import error
import server/saved_state { Tx }
import server/store

const name_letters = ascii_set_where(c => c is 'a'..='z' | '0'..='9' | '-')

pub type CrawlerName = Text
  where 1 <= it.size <= 64 and it.skip(0, name_letters) == it.size,
    "must be 1 to 64 lower-case letters, digits and hyphens"

// A retired crawler has no key.
pub data Crawler { key_hash: Text? }

pub fn Crawler.is_retired(self) -> Bool { @key_hash is none }

pub data CrawlerIndexes { key_hash: store.Index<Text> }

pub CrawlerIndexes is store.Indexes<Text, Crawler> {
  fn add_keys(edit self, _name: Text, crawler: Crawler) {
    if crawler.key_hash is some(hash) { @key_hash.add_unique(hash) }
  }
}

pub type State {
  pub crawlers: store.Table<Text, Crawler, store.InMemory, CrawlerIndexes> = store.Table(),
}

pub State is store.Tables

pub const database = saved_state.Database<State>.new()

pub State is saved_state.Stored {
  // A crawler may be retired while one of its requests is under way.
  fn check_caller(self, user: saved_state.AppUser, _now: Moment) {
    hash = user.key_hash else return
    if @crawlers.find(it => it.key_hash, hash) is none { fail error.new(401, code: "key_revoked") }
  }

  fn rules(_before: State, after: State, edit _tx: Tx) {
    // A new table won't compile until it's listed here. Give it a rule, or write `name: _`.
    State { crawlers: _ } = after
  }
}
