#!/bin/sh
# Tests that the example in README.md runs as shown.
set -eu

. "$(dirname "$0")/helpers"
project="$(dirname "$0")/.."

# The report is the indented block that follows these words.
sed -n '/^It prints this report:$/,/^[^ ]/p' "$project/README.md" |
  sed '1,2d; $d' | sed '$d; s/^    //' |
  expect_report compare "$project/examples/beth-shalom.room"
