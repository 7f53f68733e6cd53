# What the scripts here share. This file has no #! line, so it isn't run as one of them.

# Runs the awk program $1, with any options after it, and with these functions. `pick` draws a
# number below n, and gives the same ones in every run and in every awk.
generate() {
  program=$1
  shift
  awk -v seed=1 "$@" '
  function pick(n) { seed = seed * 16807 % 2147483647; return seed % n }
  function min(x, y) { return x < y ? x : y }
  function max(x, y) { return x > y ? x : y }
  '"$program"
}
