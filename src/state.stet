// A set of claims and a set of expunged identifiers (R1), and what a UID means in them (R3).

pub const highest_possible_uid = 4_294_967_295

pub type Uid = Int where 1 <= it <= highest_possible_uid
pub type UidOrZero = Int where 0 <= it <= highest_possible_uid

// A message identifier.
pub type Id = Text

pub data Claim { uid: Uid, id: Id }

pub type Resolution = unclaimed | retired | gone | live(Id)

type Claimants = one(Id) | several

// Both sets only grow. The other fields are indexes of the claims.
pub type State {
  pub readonly claims: Set<Claim> = Set(),
  pub readonly expunged: Set<Id> = Set(),
  pub readonly highest: UidOrZero = 0,
  claimants: Map<Uid, Claimants> = Map(),
}
  // `highest` is the highest UID that's claimed, or 0 if none is.
  claim every made in @claims { made.uid <= @highest }
  claim @highest == 0 or any made in @claims { made.uid == @highest }
  // `claimants` agrees with the claims.
  claim every made in @claims {
    @claimants.get(made.uid) is some(found) and (found is :several or found == :one(made.id))
  }
  claim every uid, found in @claimants {
    match found {
      :one(id) => @claims.has(Claim { uid, id })
      :several => is_contested(@claims, uid)
    }
  }

// Two or more different identifiers claim the UID.
pub spec fn is_contested(claims: Set<Claim>, uid: Int) -> Bool {
  any first in claims { first.uid == uid and has_rival(claims, uid, first.id) }
}

// An identifier other than `id` claims the UID.
pub spec fn has_rival(claims: Set<Claim>, uid: Int, id: Id) -> Bool {
  any other in claims { other.uid == uid and other.id != id }
}

// The identifier claims the UID, and no other does.
pub spec fn is_sole_claimant(claims: Set<Claim>, uid: Uid, id: Id) -> Bool {
  claims.has(Claim { uid, id }) and not has_rival(claims, uid, id)
}

pub fn State.new() -> State {
  claim result.claims.is_empty() and result.expunged.is_empty()

  State {}
}

pub fn State.resolve(self, uid: Uid) -> Resolution {
  // P1: a UID is live with G exactly when G claims it, no other does, and G isn't expunged.
  claim every id: Id {
    (result == :live(id)) == (is_sole_claimant(@claims, uid, id) and not @expunged.has(id))
  }

  // R3: with P1, these leave `gone` for a UID whose one claimant is expunged.
  claim (result is :unclaimed) == every made in @claims { made.uid != uid }
  claim (result is :retired) == is_contested(@claims, uid)

  match @claimants.get(uid) {
    none => :unclaimed
    some(:several) => :retired
    some(:one(id)) => if @expunged.has(id) { :gone } else { :live(id) }
  }
}

pub fn State.add_claim(edit self, made: Claim) {
  claim every other: Claim {
    @claims.has(other) == ((old @claims).has(other) or other == made)
  }

  claim @highest == max(old @highest, made.uid)
  claim identical(@expunged, old @expunged)

  if not @claims.add(made) { return }
  @highest = max(@highest, made.uid)
  @claimants[made.uid] = if @claimants.has(made.uid) { :several } else { :one(made.id) }
}

pub fn State.add_expunged(edit self, id: Id) {
  claim every other: Id {
    @expunged.has(other) == ((old @expunged).has(other) or other == id)
  }

  claim identical(self, State { ..old self, expunged: @expunged })

  @expunged.add(id)
}
