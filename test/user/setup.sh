# A script sources this to start where a new user does: in an empty program outside this project,
# with the package just added. Proofs that pass here can fail there, where Stet searches less for a
# package's guards, proves only the claims that the program needs, and has no proofs/found/.
set -e
package=$PWD
work=$(mktemp -d)
trap 'rm -rf "$work"' EXIT

empty_cache() {
  STET_CACHE=$(mktemp -d "$work/cache.XXXXXX")
  export STET_CACHE
  rm -rf "$work/app/proofs"
}

# Runs a command, which has to exit with 0 and report nothing as unproved.
passes() {
  if ! "$@" > "$work/log" 2>&1 || grep -qiE "unproved|(not|n't) (fully )?proved" "$work/log"; then
    cat "$work/log"
    echo "this didn't pass in a new program: $*"
    exit 1
  fi
}

# Releases the program, and compares what it prints with these lines.
release_prints() {
  passes stet release
  out/main > "$work/printed"
  printf '%s\n' "$@" | diff - "$work/printed"
}

# Releases the README's example, below any lines that are given.
release_example() {
  printf '%s\n' "$@" > src/main.stet
  sed -n '/^```stet$/,/^```$/p' "$package/README.md" | grep -v '^```' >> src/main.stet
  release_prints '[false, false, true]' '[9, 22, 63]' '[237, 127, 0]' '12 bytes of RGBA' \
    '[82, 172, 82]' '30% dye' '[0, 0, 3000]'
}

empty_cache
passes stet new "$work/app" tool empty
cd "$work/app"
passes stet add "$package" scans/twoenergy
