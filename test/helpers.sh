# The other scripts source this. It has no #! line, so that it isn't run as a test.

# Runs the command after $1, which has to exit with 1, print nothing, and give a message that
# matches $1.
expect_rejection() {
  pattern=$1
  shift
  code=0
  "$@" > out 2> err || code=$?
  test "$code" = 1
  test ! -s out
  grep -q "$pattern" err
}
