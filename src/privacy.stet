// Proves that asking for wishes tells a caller nothing about a site that isn't theirs. Nothing
// calls this code.
import error
import ./access
import ./state { State }
import ./wishes { Wishes }

type Answer = shown(Wishes) | refused(error.Error)

fn answer(state: State, user_id: Str, role: Int, site: Str) -> Answer {
  wishes = access.visible_wishes(state, user_id, role, site) catch refusal {
    return :refused(refusal)
  }

  :shown(wishes)
}

pub fn hidden_wishes_change_no_answer(
  edit state: State,
  user_id: Str,
  role: Int,
  asked_site: Str,
  hidden_site: Str,
  other_wishes: Wishes,
) -> ProofOnly<Bool> fails nothing {
  claim result

  // This doesn't call `access.owns`, or a mistake there would change the rule along with the code.
  is_owner = state.owners.get(hidden_site) is some(owner) and user_id == "owner:{owner.key_hash}"
  if is_owner or role == access.operator_role { return proof_only(true) }

  before = answer(state, user_id, role, asked_site)
  state.wishes.put(hidden_site, other_wishes)
  after = answer(state, user_id, role, asked_site)
  proof_only(identical(before, after))
}
