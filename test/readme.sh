#!/bin/sh
# Users copy README.md's example, so this tries it as they would.

mkdir -p tmp
folder=$(mktemp -d tmp/readme.XXXXXX) || exit 1
trap 'rm -rf "$folder"' EXIT

sed -n '/^```stet$/,/^```$/p' README.md | sed '/^```/d; s|farm/aeration|aeration|' \
  > "$folder/main.stet"

cat > "$folder/main.tests" <<'END'
import system { FakeLog, FakeStdout }
import tasks

// Time is simulated here.
fn printed_within(time: Duration, prefix: Str) -> List<Text> {
  var stdout = FakeStdout.new()
  _ = tasks.within(time, () => with Console = edit stdout, Log = FakeLog.new() { main() })
  output = stdout.out.utf8_lossy()
  output.lines().filter_map(line => line.strip_prefix(prefix).map(rest => copy rest))
}

fn starts_within(time: Duration) -> List<Text> { printed_within(time, "start ") }

// The program may have been restarted just after it stopped a motor. The shortest rest is 5m.
test "the example starts no motor until it has seen it rest" {
  expect starts_within(5m - 1s) == []
}

test "the example starts a motor once it has rested" {
  expect starts_within(6m).size == 1
}

// Its probe always reads 3.5, which is last believed at 55m, and stands in for 15m more.
test "the example raises the alarm for its frozen probe" {
  expect printed_within(69m, "alarm: the probe's reading is ") == []
  expect printed_within(71m, "alarm: the probe's reading is ") == ["stuck"]
}
END

stet test "$folder/main.stet" || exit 1

# The example says that it rides out one missed round, but not two. The paddle's rest is 10m.
mkdir "$folder/dropping"
sed 's|motors = read_motors()|motors = Link.motors()|' "$folder/main.stet" \
  > "$folder/dropping/main.stet"
cat >> "$folder/dropping/main.stet" <<'END'

port Link { motors() -> Map<Text, MotorState> }

type Radio { misses: Int, round: Int = 0 }

default Link = Radio { misses: 0 }

Radio is Link {
  fn motors(edit self) -> Map<Text, MotorState> {
    paddle: MotorState = if 1 <= @round <= @misses { :unavailable } else { :stopped }
    @round += 1
    Map.of_pairs([("paddle", paddle), ("jet", :unavailable)])
  }
}
END

cat > "$folder/dropping/main.tests" <<'END'
import system { FakeLog, FakeStdout }
import tasks

test "the example rides out one missed round, but not two" {
  misses = each(1, 2)
  var stdout = FakeStdout.new()
  _ = tasks.within(21m, () => {
    with Console = edit stdout, Log = FakeLog.new(), Link = Radio { misses } { main() }
  })

  expect stdout.out.utf8_lossy().contains("start paddle") == (misses == 1)
}
END

stet test "$folder/dropping/main.stet" || exit 1

# A real forecast comes over the network, so that has to compile where the example says to ask.
mkdir "$folder/online"
{
  echo 'import web'
  sed 's|-> Forecast? { none }|-> Forecast? { _ = web.send("https://weather.example"); none }|' \
    "$folder/main.stet"
} > "$folder/online/main.stet"

if ! grep -q web.send "$folder/online/main.stet"; then
  echo "FAILED: the example has no place to ask a weather service"
  exit 1
fi

stet check "$folder/online/main.stet"
