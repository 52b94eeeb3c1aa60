# Each script begins by reading this. It gets a scratch folder, which is removed when it ends.
set -e

mkdir -p tmp
folder=$(mktemp -d tmp/script.XXXXXX)
trap 'rm -rf "$folder"' EXIT

# Makes an optimized build of a Stet file. The tests' own builds are too slow for large jobs.
build() { stet build "$1" -o "$folder/program"; }

# Runs that build with the other arguments, and fails if it takes more than $1 seconds.
run_within() {
  seconds=$1
  shift
  timeout "$seconds" "$folder/program" "$@"
}
