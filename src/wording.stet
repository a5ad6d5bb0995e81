// The text of a motion.
import unicode

pub const max_clauses = 200

pub type Clause = Text
  where it.size <= 20_000 and not unicode.trim(it).is_empty(), "must be text of up to 20,000 bytes"

pub type Clauses = List<Clause> where 1 <= it.size <= max_clauses, "must have 1 to 200 clauses"
