#!/bin/sh
# Releases programs that have added this package as README.md says, and checks what they print.
# A program's release proves the package's claims again, without the package's proofs/found/, so the
# package's own checks don't show this.
set -eu

package=$(cd "$(dirname "$0")/.." && pwd)
work=$(mktemp -d)
trap 'rm -rf "$work"' EXIT

# A user's machine has none of the proofs that this one has cached.
export STET_CACHE="$work/cache"

# Prints a block of README.md, given its language and its number among the blocks in that language.
readme_block() {
  awk -v language="$1" -v wanted="$2" \
    '/^```/ { inside = substr($0, 4) == language && ++seen == wanted; next } inside' \
    "$package/README.md"
}

# Takes a new project's name, its whole program, and what that should print.
check_release() {
  cd "$work"
  stet new "$1" tool empty
  cd "$1"
  stet add "$package" local/scorecard
  printf '%s\n' "$2" > src/main.stet
  stet release
  out/main > printed
  printf '%s\n' "$3" | diff - printed

  # A release saves each proof that took a long search. Among another program's code, that search
  # may give up, so add steps to the proof until it isn't saved.
  if [ -d proofs/found ] && ls proofs/found | grep .; then
    echo "Those proofs only just passed, so they may fail in another program's release."
    exit 1
  fi
}

for example in 1 2 3; do
  check_release "example_$example" "$(readme_block stet $example)" "$(readme_block text $example)"
done

check_release every_call "$(sed 's|^import |import local/|' "$package/test/every_call.stet")" \
  'The exam is pending
left_out: 94.0%, passes: true
zero: 47.0%, passes: false
maximum: 97.0%, passes: true
47.0% to 97.0%
80% needs 53 points
80% needs 66.0% on the rest'
