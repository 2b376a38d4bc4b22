// Gives a retired crawler's groups to the others, in the background.
import server/http
import server/jobs
import server/saved_state { Tx }
import ./state { State, database }

// Other writers wait for each batch.
const batch_size = 200
const wait_for_a_crawler = 10s

pub fn add_job(edit router: http.Router<Text>) {
  router.background(() => {
    jobs.when_due(database, state => state.crawlers.times(it => it.handover), hand_over_batch)
  })
}

fn hand_over_batch(edit state: State, edit tx: Tx, retired: Str) {
  claim every id: Text {
    if (old state).groups.row(id) is some(was) {
      state.groups.row(id) is some(group)
        and group.pace == was.pace
        and group.busy_until == was.busy_until
        and (group == was or group.shares.is_empty())
    }
  }

  tx.allow_when_full()
  for id in state.groups.all_with_key(it => it.crawler, retired).limit(batch_size).keys() {
    successor = state.least_busy_crawler()
      else return schedule(edit state, retired, tx.now + wait_for_a_crawler)
    state.edit_group(id, group => group.move_to(successor))
  }

  schedule(edit state, retired, if state.group_count(retired) > 0 { tx.now + 1ms } else { none })
}

fn schedule(edit state: State, retired: Str, time: Moment?) {
  if not state.crawlers.update(retired, crawler => { crawler.next_handover = time }) {
    panic("the crawler is stored")
  }
}
