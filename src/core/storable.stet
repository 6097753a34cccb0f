// Postgres can't store a NUL. Each request's types refuse one, so that the reply says where it is.

import json { Json }

pub fn has_nul<T: Json>(value: T) -> Bool {
  // An escaped backslash doesn't begin another escape.
  json.encode(value).replace(`\\`, "").contains(`\u0000`)
}
