#!/bin/sh
# Runs each of README.md's examples, just as it's shown, in a new project.
set -e

package=$PWD
project=$(mktemp -d)
trap 'rm -rf "$project"' EXIT
cd "$project"

stet new . tool empty
stet add "$package" local/crosstab | grep 'may use Html' >grant
cat grant >>package.stet

# Runs the example with this number, and leaves what it prints in the file `page`.
run_example() {
  awk -v wanted="$1" '
    /^```/ { is_wanted = ($0 == "```stet" && ++count == wanted); next }
    is_wanted
  ' "$package/README.md" >src/main.stet
  stet run src/main.stet >page
}

test "$(grep -c '^```stet$' "$package/README.md")" = 3

run_example 1
grep -F 'class="total">3,500</td>' page

run_example 2
grep -F 'class="total">42.9%</td>' page

run_example 3
grep -F '#sales-row-north-oslo' page
grep -F '<th id="sales-row-north-oslo"' page
