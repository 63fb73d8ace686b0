#!/bin/sh
# Users copy README.md's examples, so they have to be the ones in examples/, which are tested.

mkdir -p tmp
folder=$(mktemp -d tmp/readme.XXXXXX) || exit 1
trap 'rm -rf "$folder"' EXIT

# Prints README.md's blocks in this language.
blocks() {
  awk -v opening="\`\`\`$1" '/^```/ { inside = ($0 == opening); next } inside' README.md
}

# A user imports the package by the name that they gave to `stet add`.
blocks stet | sed 's|farm/aeration|aeration|' > "$folder/shown"
cat examples/first_plans/main.stet examples/control_loop/main.stet \
  | diff "$folder/shown" - || exit 1

blocks text > "$folder/shown"
stet run examples/first_plans/main.stet > "$folder/printed" || exit 1
diff "$folder/shown" "$folder/printed" || exit 1

# A real forecast comes over the network, so that has to compile where the example says to ask.
{
  echo 'import web'
  sed 's|-> Forecast? { none }|-> Forecast? { _ = web.send("https://weather.example"); none }|' \
    examples/control_loop/main.stet
} > "$folder/main.stet"

if ! grep -q web.send "$folder/main.stet"; then
  echo "FAILED: the example has no place to ask a weather service"
  exit 1
fi

stet check "$folder/main.stet"
