// The proofs stop at the View. This compares the bytes that the running broker sends, which also
// have its refusals and the press's forecasts.
import server/scenarios { close, wait }
import ./protocol { Follow, OneDocument }
import ./scene {
  accredit, announce, ask, draft_in, follow, get, listen, send, sign_in, times_in, try_reschedule,
  try_submit, try_withdraw, with_broker,
}

with scenarios

type Secret = merger | resignation
type Cited = merger | resignation | law | budget
type Delay = now | soon | unset

type Action =
  | submit(Secret, Delay, Cited)
  | correct(Secret, Delay, Cited)
  | translate(Secret)
  | reschedule(Secret, Delay)
  | withdraw(Secret)
  | accredit
  | wait

type Actions = List<Action> where it.size <= 8

table duration(delay: Delay) -> Duration? {
  :now   => 0s
  :soon  => 2s
  :unset => none
}

// A secret is hidden either because the outsider's time is an hour or more away, or, if it's
// overdue, because it cites a document that never comes.
fn act(action: Action, outsider: Audience, is_overdue: Bool) {
  match action {
    :submit(secret, delay, cited) | :correct(secret, delay, cited) => _ = try_submit(Draft {
      id: secret.name,
      release: hidden_times(outsider, is_overdue, delay),
      languages: ["de"],
      cites: if is_overdue { [cited.name, "missing"] } else { [cited.name] },
      corrects: if action is :correct(_, _, _) { hidden_original(outsider, cited) } else { none },
    })
    :translate(secret) => _ = send("staff", scene.translate_request(secret.name, "de"))
    :reschedule(secret, delay) =>
      _ = try_reschedule(secret.name, hidden_times(outsider, is_overdue, delay))
    :withdraw(secret) => _ = try_withdraw(secret.name)
    :accredit => _ = accredit("urs", 1s)
    :wait => wait(2s)
  }
}

// The press may see a correction move the budget's public time, so correcting.tests has that case.
fn hidden_original(outsider: Audience, cited: Cited) -> DocumentId? {
  if outsider is :press and cited is :budget { none } else { cited.name }
}

fn hidden_times(outsider: Audience, is_overdue: Bool, delay: Delay) -> Times {
  if is_overdue { return times_in(none, duration(delay)) }
  times_in(if outsider is :press { 1h } else { duration(delay) }, 2h)
}

// The answer to everything that a reader can ask.
fn transcript(token: Text?) -> List<Text> {
  if token is some(given) { _ = sign_in("probe", given) }
  var replies = List<Text>()
  for audience in Audience.all {
    for cited in Cited.all { replies.push(get("probe", audience, cited.name)) }
    starts: List<Size?> = [none, 0, 1, 2, 3]
    for after in starts {
      replies.push(ask("probe", :follow(Follow { audience, after })))
    }
  }

  for secret in Secret.all {
    replies.push(ask("probe", :status(OneDocument { id: secret.name })))
  }

  close("probe")
  replies
}

fn expect_no_trace(outsider: Audience, secret_work: fn()) {
  with_broker(() => {
    announce(draft_in("law", 0s, 0s))
    announce(draft_in("budget", 0s, 1h, cites: ["law"]))
    token: Text? = if outsider is :press { accredit("rita", 1h) } else { none }
    if token is some(given) { _ = sign_in("follower", given) }
    expect follow("follower", outsider).starts_with("following #1 law de fr end")

    before = transcript(token)
    secret_work()
    expect transcript(token) == before
    expect listen("follower") == ""

    announce(draft_in("notice", 0s, 0s))
    expect scene.receive("follower") == "#{if outsider is :press { 3 } else { 2 }} notice de fr end"
  })
}

test "the public is sent the same bytes after the press has been given a document" {
  expect_no_trace(:public, () => announce(draft_in("merger", 0s, 1h, cites: ["law"])))
}

test "a reader is sent the same bytes whatever staff do with what's hidden from them" (
  outsider: Audience,
  is_overdue: Bool,
  actions: Actions,
) {
  expect_no_trace(outsider, () => {
    act(:submit(:merger, :now, :budget), outsider, is_overdue)
    for action in actions { act(action, outsider, is_overdue) }
  })
}
