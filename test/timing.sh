# The scripts that have a time limit read this file. It isn't a test itself.

# Takes a limit in seconds, what to call the plan, and the program's arguments. It saves the output
# in the file `report`. A busy machine gets three tries.
run_within() {
  seconds=$1
  subject=$2
  shift 2
  for try in 1 2 3; do
    if timeout "$seconds" "$PROGRAM" "$@" > report; then return; fi
  done
  echo "$subject failed or took more than $seconds seconds, $try times"
  exit 1
}
