# A script sources this to start where a new user does: in an empty program outside this project,
# with the package just added. Proofs that pass here can fail there, where Stet searches less for a
# package's guards, proves only the claims that the program needs, and has no proofs/found/.
set -e
package=$PWD
work=$(mktemp -d)
trap 'rm -rf "$work"' EXIT

empty_cache() {
  STET_CACHE=$(mktemp -d "$work/cache.XXXXXX")
  export STET_CACHE
  rm -rf "$work/app/proofs"
}

# Runs a command, which has to exit with 0 and report nothing as unproved.
passes() {
  if ! "$@" > "$work/log" 2>&1 || grep -qiE "unproved|(not|n't) (fully )?proved" "$work/log"; then
    cat "$work/log"
    echo "this didn't pass in a new program: $*"
    exit 1
  fi
}

# Releases the program, and compares what it prints with these lines.
release_prints() {
  passes stet release
  out/main > "$work/printed"
  printf '%s\n' "$@" | diff - "$work/printed"
}

# Prints the README's first or second block of Stet.
readme_block() {
  awk -v n="$1" '/^```$/ { is_in = 0 } is_in; /^```stet$/ { is_in = ++seen == n }' \
    "$package/README.md"
}

example_prints='[false, false, true]
[[237, 237, 237, 255], [172, 128, 82, 255], [9, 22, 63, 255]]
30% dye'

# Releases the README's example as it's shown.
release_example() {
  readme_block 1 > src/main.stet
  release_prints "$example_prints"
}

# Releases it with the lines that the README adds to its main, below any lines that are given.
release_longer_example() {
  { printf '%s\n' "$@"; readme_block 1 | sed '$d'; echo; readme_block 2; echo '}'; } > src/main.stet
  release_prints "$example_prints" '[9, 22, 63]' '[237, 127, 0]' '[82, 172, 82]' '[0, 0, 3000]'
}

empty_cache
passes stet new "$work/app" tool empty
cd "$work/app"
passes stet add "$package" scans/twoenergy
