// The state of a mailbox: a set of claims and a set of expunged identifiers, and what a UID means
// in them (R3). Flags are no part of it. A node's whole state is in replica.stet.

pub const highest_possible_uid = 4_294_967_295

pub type Uid = Int where 1 <= it <= highest_possible_uid
pub type UidOrZero = Int where 0 <= it <= highest_possible_uid

// A message identifier.
pub type Id = Text

pub data Claim { uid: Uid, id: Id }

pub type Resolution = unclaimed | retired | gone | live(Id)

// A moment in one state's life, as the sizes that its sets had. They only grow, and keep their
// items in the order of adding, so the state at that moment can always be read back.
pub data MailVersion { claim_count: Size = 0, expunged_count: Size = 0 }

// Of several, it keeps the one that came first, which is the mail that the UID used to name (R18).
type Claimants = one(Id) | several(first: Id)

// Of the UIDs that one identifier claims, the highest, and those that no other identifier claims.
type Holdings { highest: Uid, uncontested: Set<Uid> = Set() }

// Both sets only grow. The other fields are indexes of them.
pub type State {
  pub readonly claims: Set<Claim> = Set(),
  pub readonly expunged: Set<Id> = Set(),
  pub readonly highest: UidOrZero = 0,
  claimants: Map<Uid, Claimants> = Map(),
  holdings: Map<Id, Holdings> = Map(),
  live_uids: Set<Uid> = Set(),
  pub readonly retired_count: Size = 0,
}
  // `highest` is the highest UID that's claimed, or 0 if none is.
  claim every made in @claims { made.uid <= @highest }
  claim @highest == 0 or any made in @claims { made.uid == @highest }
  // `claimants` agrees with the claims.
  claim every made in @claims {
    @claimants.get(made.uid) is some(found) and (found is :several(_) or found == :one(made.id))
  }
  claim every uid, found in @claimants {
    match found {
      :one(id) => @claims.has(Claim { uid, id })
      :several(_) => is_contested(@claims, uid)
    }
  }
  claim every uid, found in @claimants {
    if found is :several(id) { is_first_claimant(@claims, uid, id) }
  }
  // So does `holdings`.
  claim every made in @claims {
    @holdings.get(made.id) is some(held) and made.uid <= held.highest
  }
  claim every id, held in @holdings { @claims.has(Claim { uid: held.highest, id }) }
  claim every id, held in @holdings {
    every uid in held.uncontested { @claimants.get(uid) == :one(id) }
  }
  claim every uid, found in @claimants {
    if found is :one(id) {
      @holdings.get(id) is some(held) and held.uncontested.has(uid)
    }
  }
  // So do `live_uids` and `retired_count`.
  claim every uid: Uid {
    @live_uids.has(uid) == (@claimants.get(uid) is some(:one(id)) and not @expunged.has(id))
  }
  claim @retired_count == @claimants.values().count(found => found is :several(_))
  // Both sets only grow, at their ends, so a MailVersion can stand for an earlier state.
  claim every method { grew_into(old self, self) }

// Each set of `later` begins with the items of `earlier`, in the same order.
pub spec fn grew_into(earlier: State, later: State) -> Bool {
  earlier.claims.keys().is_prefix_of(later.claims.keys())
    and earlier.expunged.keys().is_prefix_of(later.expunged.keys())
}

// Two or more different identifiers claim the UID.
pub spec fn is_contested(claims: Set<Claim>, uid: Int) -> Bool {
  any first in claims { first.uid == uid and has_rival(claims, uid, first.id) }
}

// An identifier other than `id` claims the UID.
pub spec fn has_rival(claims: Set<Claim>, uid: Int, id: Id) -> Bool {
  any other in claims { other.uid == uid and other.id != id }
}

// The identifier claims the UID, and no other does.
pub spec fn is_sole_claimant(claims: Set<Claim>, uid: Uid, id: Id) -> Bool {
  claims.has(Claim { uid, id }) and not has_rival(claims, uid, id)
}

// The identifier claims the UID, and its claim was added before any other on it.
pub spec fn is_first_claimant(claims: Set<Claim>, uid: Uid, id: Id) -> Bool {
  any at in 0..claims.size {
    claims.keys()[at] == Claim { uid, id } and every i in 0..at { claims.keys()[i].uid != uid }
  }
}

// Later claims don't change which came first.
proof fn first_claimant_stays(earlier: Set<Claim>, later: Set<Claim>, uid: Uid, id: Id) {
  require earlier.keys().is_prefix_of(later.keys())
  require is_first_claimant(earlier, uid, id) or is_sole_claimant(earlier, uid, id)
  claim is_first_claimant(later, uid, id)
}

pub spec fn knows(state: State, id: Id) -> Bool {
  any made in state.claims { made.id == id }
}

// The identifier has a UID to itself.
pub spec fn has_home(state: State, id: Id) -> Bool {
  any made in state.claims { made.id == id and not has_rival(state.claims, made.uid, id) }
}

// Every identifier that's known and isn't expunged has a UID to itself.
pub spec fn is_settled(state: State) -> Bool {
  every made in state.claims { state.expunged.has(made.id) or has_home(state, made.id) }
}

// Every UID from 1 to the highest is claimed.
pub spec fn has_no_gaps(state: State) -> Bool {
  every uid in 1..=state.highest { is_claimed(state, uid) }
}

pub spec fn is_claimed(state: State, uid: Int) -> Bool {
  any made in state.claims { made.uid == uid }
}

// No identifier has two UIDs to itself.
pub spec fn has_no_doubles(state: State) -> Bool {
  every first in state.claims {
    every second in state.claims {
      if first.id == second.id and first.uid < second.uid {
        has_rival(state.claims, first.uid, first.id)
          or has_rival(state.claims, second.uid, first.id)
      }
    }
  }
}

// R12. A node also knows all the mail that it holds as expunged, so new mail is never born
// expunged.
pub spec fn meets_r12(state: State) -> Bool {
  has_no_gaps(state)
    and is_settled(state)
    and has_no_doubles(state)
    and every id in state.expunged { knows(state, id) }
}

// What `meets_r12` means to a client: no UID below the next is missing, and known mail that isn't
// expunged is live at exactly one.
pub proof fn r12_as_fetched(state: State, id: Id) {
  require meets_r12(state)
  claim every uid in 1..=state.highest { state.resolve(uid) is not :unclaimed }
  claim (any uid: Uid { state.resolve(uid) == :live(id) })
    == (knows(state, id) and not state.expunged.has(id))
  claim every first: Uid {
    every second: Uid {
      if state.resolve(first) == :live(id) and state.resolve(second) == :live(id) {
        first == second
      }
    }
  }

  if knows(state, id) and not state.expunged.has(id) { home_is_live(state, id) }
}

pub proof fn home_is_live(state: State, id: Id) {
  require has_home(state, id), not state.expunged.has(id)
  claim any uid: Uid { state.resolve(uid) == :live(id) }
}

pub spec fn is_ascending(claims: [Claim]) -> Bool {
  every i in 1..claims.size { claims[i - 1].uid < claims[i].uid }
}

// The claim is one of those that put `ids` on consecutive UIDs, beginning one above `after`.
pub spec fn is_numbered(made: Claim, ids: [Id], after: Int) -> Bool {
  after < made.uid <= after + ids.size and made.id == ids[made.uid - after - 1]
}

pub fn MailVersion.later_of(self, other: MailVersion) -> MailVersion {
  MailVersion {
    claim_count: max(@claim_count, other.claim_count),
    expunged_count: max(@expunged_count, other.expunged_count),
  }
}

pub fn State.new() -> State {
  claim result.claims.is_empty() and result.expunged.is_empty()

  State {}
}

pub fn State.resolve(self, uid: Uid) -> Resolution {
  // P1: a UID is live with G exactly when G claims it, no other does, and G isn't expunged.
  claim every id: Id {
    (result == :live(id)) == (is_sole_claimant(@claims, uid, id) and not @expunged.has(id))
  }

  // R3: with P1, these leave `gone` for a UID whose one claimant is expunged.
  claim (result is :unclaimed) == every made in @claims { made.uid != uid }
  claim (result is :retired) == is_contested(@claims, uid)

  match @claimants.get(uid) {
    none => :unclaimed
    some(:several(_)) => :retired
    some(:one(id)) => if @expunged.has(id) { :gone } else { :live(id) }
  }
}

// R18: where a retired UID's mail is live now. It's none if the UID isn't retired, or if that mail
// is expunged.
pub fn State.moved_to(self, uid: Uid) -> Claim? {
  proved require is_settled(self)
  claim if result is some(home) {
    @resolve(uid) is :retired
      and is_first_claimant(@claims, uid, home.id)
      and @resolve(home.uid) == :live(home.id)
  }

  claim if result is none and @resolve(uid) is :retired {
    any id in @expunged { is_first_claimant(@claims, uid, id) }
  }

  some(:several(id)) = @claimants.get(uid) else return none
  if @expunged.has(id) { return none }
  Claim { uid: @uncontested_uids(id)[0], id }
}

// The live UIDs, ascending, each with the identifier that it names. It doesn't visit the others.
pub fn State.all_live(self) -> List<Claim> {
  claim every made: Claim { result.has(made) == (@resolve(made.uid) == :live(made.id)) }
  claim is_ascending(result)

  uids = @live_uids.keys().sorted()
  var live = List<Claim>()
  for at, uid in uids {
    invariant live.size == at
    invariant every i in 0..at {
      live[i].uid == uids[i] and @resolve(uids[i]) == :live(live[i].id)
    }

    :live(id) = @resolve(uid) else panic("`live_uids` has only live UIDs")
    live.push(Claim { uid, id })
  }

  live
}

// The same for those above `floor`.
pub fn State.live_above(self, floor: UidOrZero) -> List<Claim> {
  claim every made: Claim {
    result.has(made) == (made.uid > floor and @resolve(made.uid) == :live(made.id))
  }

  claim is_ascending(result)

  if floor >= @highest { [] } else { @live_between(floor + 1, @highest) }
}

// The same for those from `low` to `high`. It visits either that range or the live UIDs, whichever
// is the smaller.
pub fn State.live_between(self, low: Uid, high: Uid) -> List<Claim> {
  claim every made: Claim {
    result.has(made) == (low <= made.uid <= high and @resolve(made.uid) == :live(made.id))
  }

  claim is_ascending(result)

  end = min(high, @highest) + 1
  if end - low > @live_uids.size { return @all_live().filter(made => low <= made.uid <= high) }

  var live = List<Claim>()
  for uid in low..end {
    invariant every made: Claim {
      live.has(made) == (low <= made.uid < uid and @resolve(made.uid) == :live(made.id))
    }

    if @resolve(uid) is :live(id) { live.push(Claim { uid, id }) }
  }

  live
}

// An identifier other than `id` claims the UID.
pub fn State.is_claimed_by_other(self, uid: Uid, id: Id) -> Bool {
  claim result == has_rival(@claims, uid, id)

  match @claimants.get(uid) {
    none => false
    some(:one(claimant)) => claimant != id
    some(:several(_)) => true
  }
}

// The highest UID that the identifier claims, or 0 if it claims none.
pub fn State.highest_of(self, id: Id) -> UidOrZero {
  claim every made in @claims {
    if made.id == id { made.uid <= result }
  }

  claim result == 0 or @claims.has(Claim { uid: result, id })

  @holdings.get(id)?.highest else 0
}

// The UIDs that this identifier claims and no other does.
pub fn State.uncontested_uids(self, id: Id) -> List<Uid> {
  claim every uid: Uid { result.has(uid) == is_sole_claimant(@claims, uid, id) }

  held = @holdings.get(id) else return []
  held.uncontested.keys()
}

pub fn State.version(self) -> MailVersion {
  MailVersion { claim_count: @claims.size, expunged_count: @expunged.size }
}

// What this state had at `until`, and didn't have at `since`.
pub fn State.added_between(self, since: MailVersion, until: MailVersion) -> State {
  require until.claim_count <= @claims.size, until.expunged_count <= @expunged.size
  claim every made: Claim {
    result.claims.has(made)
      == any at in since.claim_count..until.claim_count { @claims.key_at(at) == made }
  }

  claim every id: Id {
    result.expunged.has(id)
      == any at in since.expunged_count..until.expunged_count { @expunged.key_at(at) == id }
  }

  var added = State.new()
  for at in since.claim_count..until.claim_count { added.add_claim(@claims.key_at(at)) }
  for at in since.expunged_count..until.expunged_count { added.add_expunged(@expunged.key_at(at)) }
  added
}

pub fn State.add_claim(edit self, made: Claim) {
  claim every other: Claim {
    @claims.has(other) == ((old @claims).has(other) or other == made)
  }

  claim @highest == max(old @highest, made.uid)
  claim identical(@expunged, old @expunged)

  if not @claims.add(made) { return }
  @highest = max(@highest, made.uid)

  edit held = @holdings.get_or_insert(made.id, Holdings { highest: made.uid })
  held.highest = max(held.highest, made.uid)

  match @claimants.get(made.uid) {
    none => {
      held.uncontested.add(made.uid)
      @claimants[made.uid] = :one(made.id)
      if not @expunged.has(made.id) { @live_uids.add(made.uid) }
    }
    some(:one(rival)) => {
      @holdings[rival].uncontested.swap_remove(made.uid)
      @claimants[made.uid] = :several(rival)
      @live_uids.swap_remove(made.uid)
      @retired_count += 1
    }
    some(:several(_)) => {}
  }

  prove every uid, found in @claimants {
    if found is :several(id) { is_first_claimant(@claims, uid, id) }
  } by {
    if found is :several(id) { first_claimant_stays(old @claims, @claims, uid, id) }
  }
}

pub fn State.add_expunged(edit self, id: Id) {
  claim every other: Id {
    @expunged.has(other) == ((old @expunged).has(other) or other == id)
  }

  claim identical(self, State { ..old self, expunged: @expunged, live_uids: @live_uids })

  if not @expunged.add(id) { return }
  held = @holdings.get(id) else return
  for at, uid in held.uncontested.keys() {
    invariant every other: Uid {
      @live_uids.has(other)
        == ((old @live_uids).has(other) and not held.uncontested.keys()[..at].has(other))
    }

    @live_uids.swap_remove(uid)
  }
}

// Makes this the union of both states.
pub fn State.add_all(edit self, other: State) {
  claim every made: Claim {
    @claims.has(made) == ((old @claims).has(made) or other.claims.has(made))
  }

  claim every id: Id {
    @expunged.has(id) == ((old @expunged).has(id) or other.expunged.has(id))
  }

  claim @highest == max(old @highest, other.highest)

  for made in other.claims { @add_claim(made) }
  for id in other.expunged { @add_expunged(id) }
}

// Gives each identifier in turn a claim on the next UID.
pub fn State.add_on_next_uids(edit self, ids: [Id]) {
  require @highest + ids.size <= highest_possible_uid
  claim every made: Claim {
    @claims.has(made) == ((old @claims).has(made) or is_numbered(made, ids, after: old @highest))
  }

  claim @highest == old @highest + ids.size
  claim identical(@expunged, old @expunged)

  for at, id in ids {
    invariant @highest == old @highest + at

    @add_claim(Claim { uid: @highest + 1, id })
  }
}
