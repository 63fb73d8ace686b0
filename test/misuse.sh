#!/bin/sh
# Some of the package's rules are kept by its types, so only a program that doesn't compile can test
# them. Each case makes one change to a correct control program, and names the error that it expects.

mkdir -p tmp
folder=$(mktemp -d tmp/misuse.XXXXXX) || exit 1
trap 'rm -rf "$folder"' EXIT
status=0

# Checks a control program whose lookup begins with $1, and whose round ends with $2. It imports the
# package by name, so it sees only what a user would.
check() {
  cat > "$folder/main.stet" <<END
import aeration {
  Aerator, DropoutTime, EarlyStart, Motor, Plan, Pond, ProbeWatch, Status, Thresholds,
}
import io
import web

port Relays {
  is_on() readonly -> Bool
  switch_on()
}

type Board { is_live: Bool = false }

Board is Relays {
  fn is_on(self) -> Bool { @is_live }
  fn switch_on(edit self) { @is_live = true }
}

fn round(edit pond: Pond, status: Status) {
  var plan: Plan = pond.plan(status, () => {
    $1
    none
  })

  $2
}

fn main() {
  var pond = Pond(
    "north",
    Thresholds { critical: 2, low: 4, high: 7 },
    EarlyStart { max_wind: 2, min_temperature: 24, aerators: 1, below: 6 },
    [Aerator { name: "jet", min_run: 5m, min_rest: 5m }],
  )

  io.make_folders("records")
  status = Status { oxygen: 3, motors: Map(), at: Clock.monotonic(), wall_clock: Clock.now() }
  with Relays = Board {} { round(edit pond, status) }
}
END
  stet check "$folder/main.stet" > "$folder/output" 2>&1
}

complain() {
  echo "FAILED: $1"
  cat "$folder/output"
  status=1
}

accepted() {
  check "$2" "$3" || complain "$1 should compile"
}

# The error has to be the only one, so that a slip in a case can't pass for a refusal.
refused() {
  if check "$3" "$4"; then
    complain "$1 compiles"
  elif ! grep -q "FAILED at $folder/main.stet:.* ($2): 1 error" "$folder/output"; then
    complain "$1 should be refused with $2 alone"
  fi
}

cancel='pond.cancel(take plan)'
confirm='pond.confirm(take plan, status.at)'

accepted 'cancelling a plan' '' "$cancel"
accepted 'confirming a plan' '' "$confirm"
accepted 'a lookup that only reads' '_ = Relays.is_on()' "$cancel"
accepted 'a lookup that reads a file' '_ = io.read("wind") catch _ { return none }' "$cancel"
accepted "a pattern that names all of a motor's fields" '' \
  "$cancel; Motor { min_run: _, min_rest: _, state: _, since: _ } = pond.motors[\"jet\"]"

refused 'a lookup that switches a motor' effect-not-allowed 'Relays.switch_on()' "$cancel"
refused 'a lookup that saves a file' effect-not-allowed 'io.save("wind", "2") catch _ {}' "$cancel"
refused 'a lookup that sends a GET' effect-not-allowed '_ = web.send("https://relay.example/on")' \
  "$cancel"

refused 'dropping a plan' not-finished '' ''
refused 'dropping an empty plan' not-finished '' "if plan.start.is_empty() { return }; $confirm"
refused 'dropping a plan on a failure' not-finished '' "io.save(\"log\", \"on\"); $confirm"
refused 'ending a plan without its pond' not-yours '' 'Plan { .. } = take plan'
refused 'ending a plan twice' use-after-move '' "$confirm; $cancel"
refused 'copying a plan' unmet-trait '' "pond.cancel(copy plan); $confirm"
refused 'forging a plan' private-field '' "$cancel; pond.cancel(Plan {
    pond: \"north\", made_at: status.at, reason: :no_reading, start: Set(), stop: Set(), shortfall: 0,
    verdict: :believed, probe_alarm: false, critical_alarm: false,
  })"

for edit in 'start.add("jet")' 'stop.add("jet")' 'pond = "south"' 'made_at = status.at' \
  'reason = :no_reading' 'shortfall = 0' 'probe_alarm = false' 'critical_alarm = false' \
  'verdict = :believed'; do
  refused "plan.$edit" private-field '' "plan.$edit; $confirm"
done

refused 'copying a pond' unmet-trait '' "$cancel; _ = copy pond"
for edit in 'name = "south"' 'thresholds.low = 3' 'early_start.aerators = 1' 'motors.clear()' \
  'reported_at = status.at' 'has_open_plan = false' 'last_asked.clear()' \
  'open_switches.start.clear()' 'open_switches.stop.clear()' 'watch = none' \
  'history.last_believed = none' 'dropout_time = 1h' 'dropouts.before_dropout.clear()' \
  'dropouts.cancelled.start.clear()'; do
  refused "pond.$edit" private-field '' "$cancel; pond.$edit"
done

for edit in 'state = :running' 'since = status.at' 'min_run = 0s' 'min_rest = 0s'; do
  refused "motor.$edit" private-field '' \
    "$cancel; var motor = copy pond.motors[\"jet\"]; motor.$edit"
done

refused 'a watch that skips its checks' private-field '' \
  "$cancel; _ = ProbeWatch { jump: 0, band: 0, stuck_time: 0s, grace: 0s }"

refused 'a dropout time that skips its check' private-field '' \
  "$cancel; _ = DropoutTime { duration: -1m }"

refused 'a negative minimum rest' literal-range '' \
  "$cancel; _ = Aerator { name: \"jet\", min_run: 0s, min_rest: -1us }"
refused 'a negative minimum run' literal-range '' \
  "$cancel; _ = Aerator { name: \"jet\", min_run: -1us, min_rest: 0s }"

exit $status
