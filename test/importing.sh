#!/bin/sh
# Adds the package to a new project that grants it nothing, and there builds and runs README.md's
# examples and the programs in tests/importing/. Code can compile here and yet be refused as another
# project's package, so no other test can show this.
set -eu

package=$PWD
readme=$package/README.md
cases=$package/tests/importing
scratch=$(mktemp -d)
trap 'rm -rf "$scratch"' EXIT

fail() {
  echo "$1"
  exit 1
}

# Prints README.md's block in language $1 with number $2, counting from 1. Each stet block is an
# example, and the text block with the same number is what it prints.
readme_block() {
  awk -v fence='```'"$1" -v wanted="$2" \
    '/^```/ { on = $0 == fence && ++seen == wanted; next } on' "$readme"
}

# Prints the name of each call in README.md's tables.
readme_calls() {
  grep '^|' "$readme" | grep -oE '[`.][a-z_]+\(' | tr -d '`.(' | sort -u
}

round_to_six_places() {
  LC_ALL=C awk '{
    while (match($0, /[0-9]+\.[0-9]+/)) {
      printf "%s%.6f", substr($0, 1, RSTART - 1), substr($0, RSTART, RLENGTH)
      $0 = substr($0, RSTART + RLENGTH)
    }
    print
  }'
}

# Builds and runs the program on standard input, and saves what it prints in $scratch/printed.
run_program() {
  echo "Trying $1"
  cat > src/main.stet
  stet build -o "$scratch/program"
  "$scratch/program" > "$scratch/printed"
}

stet new "$scratch/user" tool empty > /dev/null
cd "$scratch/user"
grep -qF '`stet add PATH_TO_THIS_FOLDER local/rankings`' "$readme" ||
  fail "README.md gives a different command for adding the package"
stet add "$package" local/rankings

# The package's tests are copied along with it, but neither adding nor building compiles them.
if grep -rn '^import /' deps; then fail "a package can't import a path that starts with /"; fi

for number in $(seq "$(grep -c '^```stet' "$readme")"); do
  readme_block stet "$number" | run_program "example $number"
  readme_block text "$number" | diff - "$scratch/printed"
done

# These say `import rankings` so that they're checked and formatted with the rest of this project.
for program in "$cases"/*.stet; do
  name=$(basename "$program" .stet)
  sed 's|^import rankings|import local/rankings|' "$program" | run_program "$name"
  round_to_six_places < "$scratch/printed" | diff "$cases/$name.out" -
done

# A build only asks for the permissions that its calls need, so none of them may be left out.
for call in $(readme_calls); do
  grep -qF ".$call(" "$cases"/*.stet || fail "no program in tests/importing/ calls $call"
done
