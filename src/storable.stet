// What a request's texts may have. Postgres can't store a NUL, and wouldn't say which text had it.
import ./sequence { Name, Step }

pub fn is_storable(text: Str) -> Bool { not text.has('\0') }
pub type NewName = Name where is_storable(it), "can't have a NUL"
pub type NewStep = Step where is_storable(it.name()), "can't have a NUL in its name"
