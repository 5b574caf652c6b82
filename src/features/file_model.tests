// Compares the saved file with a plain model of it, after generated edits and mishaps.
import server/scenarios { read_file, remove_file, write_file }
import ../helpers/keyboard {
  clear_line, drop_waiting, interrupt, measure, next_target, quit, take_back,
}
import ../helpers/machine {
  end_run, fail_after, mend_disk, press_and_settle, saved_text, saved_title, screen_of, start_run,
  wait_for,
}
import ../helpers/samples { tin_gauge }
import ../main { on_machine }

// What the learner should have, worked out from counts alone.
data ModelRound { typed: Text, uses: Int, makes: Int }

data Model {
  jar: Int = 0,
  profile: Text? = none,
  rounds: List<ModelRound> = [],
  waiting: List<ModelRound> = [],
  // Otherwise the draft is the first waiting round, or is empty.
  is_draft_miscounted: Bool = false,
}

const jar_titles = ["Honey pot", "Jam jar", "Ginger jar", "Bud vase", "My jar"]

fn Model.is_straight(self, number: Int) -> Bool {
  2 <= number <= @rounds.size and @rounds[number - 1].makes == @rounds[number - 2].makes
}

fn Model.lines(self) -> List<Text> {
  var lines = List<Text>()
  if @profile is some(profile) {
    lines.append(["Gauge: {tin_gauge}", "Around at each height: {profile}", ""])
  }

  var first = 1
  while first <= @rounds.size {
    var last = first
    while @is_straight(last) and @is_straight(last + 1) { last += 1 }

    round = @rounds[first - 1]
    label = if last > first { "Rnds {first}-{last}" } else { "Rnd {first}" }
    place = if first == 1 { " in a magic ring" } else { "" }
    lines.push("{label}: {round.typed}{place} ({round.makes})")
    first = last + 1
  }

  if @waiting.size > 0 { lines.append(["", "Taken back, to work again:"]) }
  lines + @waiting.map(round => "- {round.typed}")
}

fn Model.is_in_file(self) -> Bool {
  title = saved_title() else return @jar == 0 and @lines().is_empty()
  lines = saved_text().lines().map(line => "{line}")
  title.ends_with(jar_titles[@jar]) and lines[5..] == @lines()
}

type Shaping = plain | increase | decrease

// A round that uses this many stitches, with one increase or decrease at most.
fn model_round(uses: Int, shaping: Shaping) -> ModelRound {
  match shaping {
    :plain => ModelRound { typed: "{uses} sc", uses, makes: uses }
    :increase => ModelRound { typed: "inc, {uses - 1} sc", uses, makes: uses + 1 }
    :decrease => ModelRound { typed: "{uses - 2} sc, dec", uses, makes: uses - 1 }
  }
}

// With the tin's gauge, none of these is low enough for a test to reach the rim.
type Rim = Int where 30 <= it <= 32

type Edit =
  | work(Shaping)
  | miscount(Shaping)
  | unravel
  | work_again
  | drop_all
  | retarget
  | remeasure(Rim)

fn Model.accept(edit self, round: ModelRound) {
  @rounds.push(round)
  if @waiting.size > 0 { _ = @waiting.remove(0) }
  @is_draft_miscounted = false
}

// Makes the edit in the model, and returns the keys that make it in the program.
fn Model.apply(edit self, change: Edit) -> Text {
  available = @rounds.last()?.makes
  match change {
    :work(shaping) => {
      round = if available is some(uses) {
        model_round(uses, shaping)
      } else {
        model_round(30, :plain)
      }

      @accept(round)
      "{clear_line}{round.typed}\r"
    }
    :miscount(shaping) => {
      @is_draft_miscounted = true
      uses = available else return "{clear_line}30 sc (31)\r"
      "{clear_line}{model_round(uses + 1, shaping).typed}\r"
    }
    :unravel => {
      if @rounds.pop() is some(round) {
        @waiting.insert(0, round)
        @is_draft_miscounted = false
      }

      take_back
    }
    :work_again => {
      // A round fits the ring if it makes what it uses, since it's then plain.
      if not @is_draft_miscounted
          and @waiting.first() is some(round)
          and round.uses == (available else round.makes) {
        @accept(round)
      }

      "\r"
    }
    :drop_all => {
      if @waiting.size > 0 { @is_draft_miscounted = false }
      @waiting.clear()
      drop_waiting.repeat(2)
    }
    :retarget => {
      @jar = (@jar + 1) % if @profile is none { 4 } else { 5 }
      next_target
    }
    :remeasure(rim) => {
      profile = "24 at 0, 20.5 at {rim}"
      (@jar, @profile) = (4, profile)
      measure(tin_gauge, profile)
    }
  }
}

type Edits = List<Edit> where it.size <= 4

// In an `outage` the disk fails while the edits are made, and is mended just before quitting.
type Action = change(Edit) | restart | crash | outage(replaces_file: Bool, Edits)

type Actions = List<Action> where it.size <= 10

// What can happen to a file that two runs have open.
type Event = first_run(Edit) | second_run(Edit) | removed | overwritten

type Events = List<Event> where it.size <= 8
type Leaving = ctrl_q | ctrl_c | hangup | terminate

test "the file follows a plain list of rounds, through crashes and failed saves" (actions: Actions)
    with scenarios {
  on_machine(() => {
    var app = start_run(), model = Model {}
    for action in actions {
      wait_for(app, "Round {model.rounds.size + 1}")
      match action {
        :change(change) => press_and_settle(app, model.apply(change))
        :restart => expect end_run(app) == 0
        :crash => app.signal(:kill)
        :outage(replaces_file, changes) => {
          fail_after(Int(replaces_file))
          for change in changes { press_and_settle(app, model.apply(change)) }
          mend_disk()
          expect end_run(app) == 0
        }
      }

      if action is not :change(_) {
        app = start_run()
        model.is_draft_miscounted = false
      }

      expect model.is_in_file()
    }
  })
}

test "whatever happens to the file, quitting leaves each pattern in it or prints it" (
  events: Events,
  leaving: Leaving,
) with scenarios {
  on_machine(() => {
    runs = [start_run(), start_run()]
    var models = [Model {}, Model {}]
    for app in runs { wait_for(app, "Round 1") }
    for event in events {
      match event {
        :first_run(change) => press_and_settle(runs[0], models[0].apply(change))
        :second_run(change) => press_and_settle(runs[1], models[1].apply(change))
        :removed => remove_file("jar.txt")
        :overwritten => write_file("jar.txt", "shopping list")
      }
    }

    for index, model in models {
      before = read_file("jar.txt")
      match leaving {
        :ctrl_q => runs[index].type_text(quit)
        :ctrl_c => runs[index].type_text(interrupt)
        :hangup => runs[index].signal(:hup)
        :terminate => runs[index].signal(:term)
      }

      exit_code = runs[index].wait_for_exit(5s)
      said = screen_of(runs[index])
      if before is not none { expect read_file("jar.txt") == before }
      if model.lines().is_empty() { continue }

      is_kept = model.is_in_file()
      if before is none { expect is_kept }
      expect exit_code == match leaving {
        :ctrl_q => if is_kept { 0 } else { 1 }
        :ctrl_c => if is_kept { 130 } else { 1 }
        :hangup => 129
        :terminate => 143
      }

      expect said.contains("Your pattern is in jar.txt") == is_kept
      expect said.contains(model.lines().join("\n")) == not is_kept
    }
  })
}
