#!/bin/sh
# Adds the package to a new project, and builds and runs README.md's first example there. Code can
# compile here and yet be refused as another project's package, so no other test can show this.
set -eu

package=$PWD
cases=$package/test/importing
scratch=$(mktemp -d)
trap 'rm -rf "$scratch"' EXIT

# Prints README.md's example with this number, counting from 1.
readme_example() {
  awk -v wanted="$1" '/^```/ { on = /^```stet/ && ++seen == wanted; next } on' "$package/README.md"
}

round_to_six_places() {
  LC_ALL=C awk '{
    while (match($0, /[0-9]+\.[0-9]+/)) {
      printf "%s%.6f", substr($0, 1, RSTART - 1), substr($0, RSTART, RLENGTH)
      $0 = substr($0, RSTART + RLENGTH)
    }
    print
  }'
}

# Builds and runs the program on standard input, which has to print what's in importing/NAME.out.
check_program() {
  echo "Trying $1"
  cat > src/main.stet
  stet build -o "$scratch/program"
  "$scratch/program" > "$scratch/printed"
  round_to_six_places < "$scratch/printed" | diff "$cases/$1.out" -
}

stet new "$scratch/user" tool empty > /dev/null
cd "$scratch/user"
stet add "$package" local/rankings

readme_example 1 | check_program readme_1
