// A document's words in one language. The original counts as a translation too.
import json { Json }
import ./names { Language }

const max_body_size = 256 << 10
const max_title_size = 1_000

pub type Title = Text
  where not it.is_blank() and it.size <= max_title_size, "must be 1 to 1000 bytes, and not blank"

pub type Body = Text
  where not it.is_blank() and it.size <= max_body_size, "must be 1 to 262144 bytes, and not blank"

pub data Translation { language: Language, title: Title, body: Body }

pub Translation is Json
