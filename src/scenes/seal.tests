// Nobody learns a return's votes before the count. secrecy.stet proves that of the functions behind
// the routes, and these test it of the running server, by comparing returns with different votes.
import server/scenarios { Reply, TestClient, anonymous, move_clock, set_disk_fault, start }
import server/two_worlds
import ../poll { Votes }
import ./helpers {
  Staffed, answer_to, figures, sample, sign_up, staffed, under, with_server, with_tiny,
}

data Sheet { red: Votes, blue: Votes, tiny: Votes }

fn Sheet.json(self) -> Text { figures(@red, @blue, ("Tiny", @tiny)) }

test "elections with any two returns look alike at each stage before the count" (
  one: Sheet,
  other: Sheet,
  guess: Sheet,
) with scenarios {
  if guess == one or guess == other { return }
  with_server(() => {
    first = staffed(sample(parties: with_tiny))
    second = first.another(sample(parties: with_tiny))
    both = [(first, one.json()), (second, other.json())]
    for (staff, votes) in both {
      expect staff.ann.put("{staff.north}/return", votes).status() == 204
    }

    expect first.sights() == second.sights()
    for _ in 0..4 {
      replies =
        [first, second].map(staff => staff.bo.post("{staff.north}/confirmation", guess.json()))
      expect replies[0].status() == 409 and replies[0].body == replies[1].body
    }

    expect first.sights() == second.sights()
    for (staff, votes) in both {
      for district in [staff.north, staff.south] { staff.send_in(district, votes) }
    }

    expect first.sights() == second.sights()
    move_clock(9h)
    expect first.sights() == second.sights()
  })
}

// Not even Ann can read her return back, but `two_worlds` needs an owner who can tell the worlds
// apart. So a bystander's session ends in just one of them.
fn log_out_before(bystander: TestClient, secret: fn() -> Reply) -> Reply {
  expect bystander.post("/logout", "").status() == 204
  secret()
}

// Sends in North's return under a key, and returns the reply to its confirmation.
fn Staffed.send_in_secretly(self, votes: Str) -> Reply {
  expect under("north", @ann).put("{@north}/return", votes).status() == 204
  @bo.post("{@north}/confirmation", votes)
}

test "until polls close, nobody can tell one return from another" with scenarios {
  set_time_limit(5m)
  two_worlds.run(with_server, worlds => {
    staff = staffed()
    (one, other) = (figures(5, 4), figures(4, 5))
    staff.send_in(staff.south, figures(1, 1))
    outsiders = [staff.office, staff.ann, staff.bo, sign_up("cy"), anonymous()]
    bystander = sign_up("di")
    _ = worlds.secretly_either(
      owner: bystander,
      outsiders,
      () => staff.send_in_secretly(one),
      () => log_out_before(bystander, () => staff.send_in_secretly(other)),
    )

    _ = under("north", staff.ann).put("{staff.north}/return", one)
    expect outsiders.map(it => it.post("{staff.election}/count", "").status())
      == [409, 403, 403, 403, 401]
  })
}

// Bo's wrong try is compared, but not the tries that are made up afterward, since one may be right.
test "once polls have closed, nobody can tell one unconfirmed return from another" with scenarios {
  set_time_limit(5m)
  two_worlds.run(
    with_server,
    worlds => {
      staff = staffed(sample(parties: with_tiny))
      (one, other) = (figures(0, 0, ("Tiny", 0)), figures(1_000_000_000, 77, ("Tiny", 3)))
      staff.send_in(staff.south, figures(1, 1, ("Tiny", 0)))
      move_clock(9h)
      ann = under("north", staff.ann)
      outsiders = [staff.office, staff.ann, staff.bo, anonymous()]
      bystander = sign_up("di")
      _ = worlds.secretly_either(
        owner: bystander,
        outsiders,
        () => ann.put("{staff.north}/return", one),
        () => log_out_before(bystander, () => ann.put("{staff.north}/return", other)),
      )

      _ = ann.put("{staff.north}/return", one)
      expect answer_to(staff.bo.post("{staff.north}/confirmation", figures(0, 77, ("Tiny", 0))))
        == "figures_differ"
      expect outsiders.map(it => it.post("{staff.election}/count", "").status())
        == [409, 403, 403, 401]
      expect answer_to(staff.office.post("{staff.election}/count", "")) == "unconfirmed_returns"
    },
    except: ["POST /elections/:id/districts/:district/confirmation"],
  )
}

type Officer = ann | bo

fn Staffed.client(self, officer: Officer) -> TestClient {
  if officer is :ann { @ann } else { @bo }
}

data Entry { by: Officer, is_try: Bool, has_key: Bool }

// An officer has one key for each route of each election, so most requests with one are repeats.
fn Staffed.enter(self, entry: Entry, red: Int) -> Reply {
  var client = copy @client(entry.by)
  if entry.has_key {
    client = under("{entry.is_try}-{@election.trim_prefix("/elections/")}", client)
  }

  votes = figures(red, 7)
  if entry.is_try {
    client.post("{@north}/confirmation", votes)
  } else {
    client.put("{@north}/return", votes)
  }
}

type SealStep =
  | enter_true_figures(Entry)
  | guess(Entry)
  | guess_on_full_disk(Entry)
  | dismiss(Officer)
  | appoint(Officer)
  | restart

// Red has 42 votes in one election and 41 in the other, and each guess is 42 in both.
fn play_guesses(steps: [SealStep]) {
  with_server(() => {
    first = staffed()
    second = first.another()
    both = [(first, 42), (second, 41)]
    for (staff, red) in both {
      expect staff.enter(Entry { by: :ann, is_try: false, has_key: true }, red).status() == 204
    }

    for step in steps {
      if step is :restart { start([]) }
      if step is :guess_on_full_disk(_) { set_disk_fault(:full, optional: true) }
      outcomes = both.map(((staff, red)) => {
        tries = staff.office.get("{staff.north}/tries").body
        reply = match step {
          :enter_true_figures(entry) => staff.enter(entry, red)
          :guess(entry) | :guess_on_full_disk(entry) => staff.enter(entry, 42)
          :dismiss(officer) => staff.office.delete("{staff.north}/officers/{officer.name}")
          :appoint(officer) => staff.office.put("{staff.north}/officers/{officer.name}", "")
          :restart => anonymous().get("{staff.election}/districts")
        }

        ("{reply.status()} {reply.body}", staff.office.get("{staff.north}/tries").body != tries)
      })

      set_disk_fault(:ok)
      (answer, is_recorded) = outcomes[0]
      if is_recorded and outcomes[1].1 and answer != outcomes[1].0 { return }
      expect outcomes[0] == outcomes[1]
    }

    expect first.sights() == second.sights()
  })
}

type SealSteps = List<SealStep> where it.size <= 12

test "even to an officer, only a recorded try tells two returns apart" (steps: SealSteps)
    with scenarios {
  play_guesses(steps)
}

test "no kind of unrecorded guess tells two returns apart, before or after a try" with scenarios {
  by = each(Officer.all)
  guess = Entry { by, is_try: each(false, true), has_key: each(false, true) }
  steps: List<SealStep> = [:guess_on_full_disk(guess), :guess(guess)]
  confirmation: List<SealStep> = [
    :enter_true_figures(Entry { by: :bo, is_try: true, has_key: true }),
  ]
  play_guesses(if each(false, true) { confirmation + steps } else { steps })
}
