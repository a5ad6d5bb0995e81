// The chair's ruling that two amendments are incompatible. Its effect is in the motion's Slate.
import ./motion { Reason }
import ./person { Signature }

// `position` counts the motion's earlier rulings, since a clock can be set back.
pub data Incompatibility { position: Int, reason: Reason, by: Signature }
