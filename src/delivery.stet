// Sends released documents to readers. Each connection reads them from the store at its own pace,
// so a slow reader holds up nobody, and nothing is queued for one who may lose their accreditation.
// This file decides what is sent, and admission.stet guards each write. portions.stet explains
// pages, parts and pieces.
part admission

import error
import tasks
import server/listener { Connection, EndReason }
import server/saved_state
import server/slots
import server/store
import ./accreditation { Register, TokenHash }
import ./audience { Audience }
import ./memory
import ./names { DocumentId, Language }
import ./portions { piece_size, TextPart }
import ./protocol { Following, Message, ReleaseHeading }
import ./rejection { Rejection }
import ./state { database, State }
import ./view { Entry, View }

// Someone who asks for what an audience has been given. They may not belong to it.
pub data Reader { audience: Audience, token: TokenHash? }

// Whether a line says just what the reader's View answered.
spec fn is_from_view(message: Message) -> Bool {
  match message {
    :following(line) => last View.latest_release returned latest and line.latest == latest
    :release(line) => any View.release_time(_, number) returned some(at) {
      line.number == number and line.at == at
    }
    :document(line) => last View.entry returned some(entry)
      and line == entry.heading
      and last View.waits_for(_, line.id) returned ids
      and line.waits_for == ids
    :notice(line) => last View.notice returned some(notice)
      and line == notice
      and last View.waits_for(_, line.id) returned ids
      and line.waits_for == ids
    :end => true
    else => false
  }
}

// Sends one document. One that's under embargo gets the same answer as one that doesn't exist.
pub fn Reader.get(self, edit connection: Connection, id: DocumentId) -> Message {
  claim never uses Connection.send except [Reader.send_message, Reader.send_text]
  claim never uses saved_state.Store except [
    Reader.look,
    Reader.read_text,
    Reader.is_admitted,
    Reader.wait_for_news,
    Reader.wait_until_turned_away,
  ]

  claim if succeeds { result is :end }
  claim before View.new(_, audience) { audience == @audience }
  claim before Reader.send_message(reader, _, message) { reader == self and is_from_view(message) }
  claim before Reader.send_text(reader, _, _, _) { reader == self }

  if not @is_admitted() { fail Rejection.not_accredited }
  if not @look(view => view.has(id)) { fail Rejection.not_found }
  @send_documents_by_id(edit connection, [id])
  :end
}

// Sends each release after the given one, or each new one, until the client sends anything.
pub fn Reader.follow(self, edit connection: Connection, after: Size?) -> Message {
  claim never uses Connection.send except [Reader.send_message, Reader.send_text]
  claim never uses saved_state.Store except [
    Reader.look,
    Reader.read_text,
    Reader.is_admitted,
    Reader.wait_for_news,
    Reader.wait_until_turned_away,
  ]

  claim if succeeds { result is :stopped }
  claim before View.new(_, audience) { audience == @audience }
  claim before Reader.send_message(reader, _, message) { reader == self and is_from_view(message) }
  claim before Reader.send_text(reader, _, _, _) { reader == self }

  // An `end` comes straight after a release's documents and notices, once all have been sent.
  claim before Reader.send_message(_, _, message) {
    message is not :end
      or (last Reader.send_release_documents returned _
        and last Reader.send_release_notices returned _)
  }

  // The documents after a release's line are that release's.
  claim before Reader.send_release_documents(_, _, number) {
    last Reader.send_message(_, _, message) returned _
      and message is :release(line)
      and line.number == number
  }

  if not @is_admitted() { fail Rejection.not_accredited }
  latest = @look(view => view.latest_release())
  var last_sent: Int = after else latest
  if last_sent > latest { fail Rejection.ahead }
  @send_message(edit connection, :following(Following { latest }))

  loop {
    connection.mark_idle()
    if @look(view => view.release_time(last_sent + 1)) is some(at) {
      last_sent += 1
      @send_release(edit connection, last_sent, at)
    } else {
      if @wait_for_news(edit connection, last_sent) is :input { return :stopped }
      if not @is_admitted() { fail Rejection.not_accredited }
    }
  }
}

// The end of an accreditation counts as news. If a journalist were only turned away at the next
// release, they'd learn that there had been one.
fn Reader.wait_for_news(
  self,
  edit connection: Connection,
  last_sent: Int,
) -> listener.InputWaitResult {
  now = Clock.now()
  news = database.watch(state => {
    View(state.catalog, @audience).release_time(last_sent + 1) is not none
      or not state.register.admits(@audience, @token, now)
  })

  // An expiry is only news to the store once it's saved, which a full disk would put off.
  connection.wait_for_input_or(news.key, @time_left(now), () => news.is_due())
}

fn Reader.send_release(self, edit connection: Connection, number: Int, at: Moment) {
  // Clients use a release once its `end` has come, so that never follows just part of one.
  claim before Reader.send_message(_, _, message) {
    message is not :end
      or (Reader.send_release_documents(number: number) returned _
        and Reader.send_release_notices(number: number) returned _)
  }

  claim before Reader.send_release_notices { Reader.send_release_documents returned _ }

  @send_message(edit connection, :release(ReleaseHeading { number, at }))
  @send_release_documents(edit connection, number)
  @send_release_notices(edit connection, number)
  @send_message(edit connection, :end)
}

// Sends all of a release's documents.
fn Reader.send_release_documents(self, edit connection: Connection, number: Int) {
  claim before Reader.send_documents_by_id(_, _, ids) {
    last View.listed(_, number, _) returned some(page) and ids == page.ids
  }

  // Each page starts where the one before ended, and none is left out.
  claim before View.listed(_, _, start) {
    (start == 0 and View.listed never called)
      or (last View.listed returned some(page)
        and page.next == start
        and last Reader.send_documents_by_id(ids: page.ids) returned _)
  }

  claim if succeeds {
    last View.listed returned some(page)
      and page.next is none
      and last Reader.send_documents_by_id(ids: page.ids) returned _
  }

  var start: Size = 0
  loop {
    page = @look(view => view.listed(number, start)) else panic("a release is never removed")
    @send_documents_by_id(edit connection, page.ids)
    start = page.next else return
  }
}

// Sends all of a release's notices.
fn Reader.send_release_notices(self, edit connection: Connection, number: Int) {
  claim before Reader.send_notices_by_id(_, _, ids) {
    last View.noticed(_, number, _) returned page and ids == page.ids
  }

  claim before View.noticed(_, _, start) {
    (start == 0 and View.noticed never called)
      or (last View.noticed returned page
        and page.next == start
        and last Reader.send_notices_by_id(ids: page.ids) returned _)
  }

  claim if succeeds {
    last View.noticed returned page
      and page.next is none
      and last Reader.send_notices_by_id(ids: page.ids) returned _
  }

  var start: Size = 0
  loop {
    page = @look(view => view.noticed(number, start))
    @send_notices_by_id(edit connection, page.ids)
    start = page.next else return
  }
}

fn Reader.send_documents_by_id(self, edit connection: Connection, ids: [DocumentId]) {
  // A line's public time and `waits_for` are forecast from the same catalog as the rest of it.
  claim before View.entry(view, id, public_time, _) {
    last View.public_time(asked, id) returned public_time
      and identical(asked, view)
      and last View.waits_for(also_asked, id) returned _
      and identical(also_asked, view)
  }

  claim if succeeds {
    every id in ids {
      any Reader.send_entry(_, _, entry) returned _ { entry.heading.id == id }
    }
  }

  for id in ids {
    entry = @look(view => view.entry(id, view.public_time(id), view.waits_for(id)))
      else panic("a released document stays released")

    @send_entry(edit connection, entry)
  }
}

fn Reader.send_entry(self, edit connection: Connection, entry: Entry) {
  // **Whole.** Neither its first line nor any language is left out.
  claim if succeeds {
    Reader.send_message(message: Message.document(entry.heading)) returned _
  }

  claim if succeeds {
    every language in entry.languages {
      Reader.send_text(id: entry.heading.id, language: language) returned _
    }
  }

  @send_message(edit connection, :document(entry.heading))
  for language in entry.languages { @send_text(edit connection, entry.heading.id, language) }
}

// The text is read again for each part. It's final, so they fit together.
fn Reader.send_text(self, edit connection: Connection, id: DocumentId, language: Language) {
  claim never uses Connection.send except [Reader.write_while_admitted]
  claim before Reader.write_while_admitted(reader, _, output, _) {
    reader == self
      and last Reader.read_text(self, id, language, _) returned part
      and output == part.encoded
  }

  // Each part starts where the one before ended, and none is left out.
  claim before Reader.read_text(_, _, _, start) {
    (start == 0 and Reader.read_text never called)
      or (last Reader.read_text returned part
        and part.next == start
        and last Reader.write_while_admitted(output: part.encoded) returned _)
  }

  claim if succeeds {
    last Reader.read_text returned part
      and part.next is none
      and last Reader.write_while_admitted(output: part.encoded) returned _
  }

  var part = @read_text(id, language, 0)
  @write_while_admitted(edit connection, part.encoded, starts_line: true)
  while part.next is some(start) {
    part = @read_text(id, language, start) catch error.Error(failure) {
      Log.line("the store failed: {failure}")
      fail EndReason.aborted  // A refusal can't go in the middle of a line.
    }

    @write_while_admitted(edit connection, part.encoded, starts_line: false)
  }
}

// Each line is made just before it's sent, so nobody who is catching up is given an outdated time.
fn Reader.send_notices_by_id(self, edit connection: Connection, ids: [DocumentId]) {
  claim before View.notice(view, id, public_time, _) {
    last View.public_time(asked, id) returned public_time
      and identical(asked, view)
      and last View.waits_for(also_asked, id) returned _
      and identical(also_asked, view)
  }

  claim if succeeds {
    every id in ids {
      any Reader.send_message(_, _, message) returned _ {
        message is :notice(line) and line.id == id
      }
    }
  }

  for id in ids {
    notice = @look(view => view.notice(id, view.public_time(id), view.waits_for(id)))
      else panic("a notice is about a document that its audience has")

    @send_message(edit connection, :notice(notice))
  }
}

fn Reader.send_message(self, edit connection: Connection, message: Message) {
  claim never uses Connection.send except [Reader.write_while_admitted]
  claim before Reader.write_while_admitted(reader, _, output, starts_line) {
    reader == self and starts_line and last Message.line(message) returned line and output == line
  }

  claim if succeeds { Reader.write_while_admitted returned _ }

  @write_while_admitted(edit connection, message.line(), starts_line: true)
}

fn Reader.look<T: Owned>(self, question: fn(View) -> T) -> T {
  question(View(database.state().catalog, @audience))
}

// Texts are on disk, so `look` can't read them. A fetch holds the whole text, so readers take
// turns, but it never waits for a client.
fn Reader.read_text(self, id: DocumentId, language: Language, start: Size) -> TextPart {
  claim if succeeds { portions.text_part returned result }
  claim before portions.text_part(text, at) {
    at == start and View.text(_, id, language) returned some(text)
  }

  slots.run_when_free("texts for the {@audience.name}", () => memory.max_fetches(), forever, () => {
    store.read_state(database.state(), state => {
      text = View(state.catalog, @audience).text(id, language)
        else panic("a released document keeps its translations")

      portions.text_part(text, start)
    })
  }) else fail EndReason.aborted
}
