// The people who take part in the procedure.
import json { Json }

// Each person has one role. Someone who has signed up but isn't enrolled has none.
pub type Role = citizen | reviewer | court | council | clerk | chair
pub Role is Json

pub data Person { name: Text, role: Role }

// Who did something, and when.
pub data Signature { person_id: Text, name: Text, at: Moment }
