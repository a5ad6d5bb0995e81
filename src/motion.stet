// A motion's way from its author to the assembly.
import json { Json }
import unicode
import server/store
import ./person { Signature }

pub type Title = Text
  where it.size <= 400 and not unicode.trim(it).is_empty(), "must be text of up to 400 bytes"

pub type Stage = submitted
pub Stage is Json

pub type Motion {
  pub readonly title: Title,
  pub readonly author: Signature,
  pub readonly stage: Stage = :submitted,
}

pub Motion is store.Row

pub fn Motion.new(title: Title, author: Signature) -> Motion { Motion { title, author } }
