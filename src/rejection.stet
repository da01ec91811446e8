// Why a request was refused. The client is sent the case's name, and its message.
pub table Rejection    | message: Str {
  bad_token            | "that token isn't valid"
  staff_only           | "sign in as staff first"
  exists               | "a document already has that id"
  not_found            | "there is no such document"
  stale                | "that isn't the document's current revision"
  too_many_languages   | "a document can have at most 16 languages"
  released             | "that would change what has already been released"
  no_journalist        | "nobody with that name is accredited"
  past                 | "that time has already passed"
  not_accredited       | "only an accredited journalist may have that"
  ahead                | "there has been no release with that number"
  not_released         | "only a document that the press has can be corrected"
  bad_correction       | "a correction must cite its original, and require all of its languages"
  too_many_corrections | "a document can have at most 16 corrections"
  too_many_pending     | "5000 documents are already waiting to be published"
  too_long             | "the line is too long"
  busy                 | "the broker has no room for this connection"
  try_later            | "the broker can't do that now, and nothing was changed"
  unsure               | "the change may or may not have been saved"
}
