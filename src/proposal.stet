// An amendment's words, and who moved it. Its part in the procedure is in the motion's Slate.
import ./motion { Reason, Title }
import ./person { Signature }
import ./wording { Changes }

pub data Ruling { by: Signature, reason: Reason? }

// A citizen's call to maintain a withdrawn amendment, and the clerk who recorded it.
pub data TakeUp { mover: Title, recorded: Signature }

// The mover speaks from the floor, and needn't have an account.
pub data Proposal {
  mover: Title,
  changes: Changes,
  filed: Signature,
  ruling: Ruling? = none,
  withdrawn: Signature? = none,  // Early versions saved withdrawals without this.
  taken_up: TakeUp? = none,
}
