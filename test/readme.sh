#!/bin/sh
# Adds the package to a new project, as a user would, and checks that each of README.md's examples
# prints what's shown below it.
set -eu

package=$PWD
project=$(mktemp -d)
trap 'rm -rf "$project"' EXIT
cd "$project"
stet new . tool empty > /dev/null
stet add "$package" field/sitesample > /dev/null

awk '
  /^```stet$/ { file = "example" ++count ".code"; next }
  /^```text$/ { file = "example" count ".output"; next }
  /^```$/ { file = "" }
  file { print > file }
' "$package/README.md"

for code in example*.code; do
  cp "$code" src/main.stet
  stet run src/main.stet > printed
  diff "${code%.code}.output" printed
done
