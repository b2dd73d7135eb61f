# What the scripts share. Each runs in an empty folder, and finds the built program in $PROGRAM.

# A replay command calls the program by this name.
powercut() { "$PROGRAM" "$@"; }

# Prints the replay command of the report in the file out.
replay_command() { sed -n 's/^  replay: //p' out; }

# Runs a command, saves what it prints in the files out and err, and checks its exit code.
expect_exit() {
  expected_code=$1
  shift
  code=0
  "$@" > out 2> err || code=$?
  if [ "$code" != "$expected_code" ]; then
    echo "$*: expected exit code $expected_code, but got $code: $(cat err)"
    exit 1
  fi
}

expect_text() {
  grep -qF -- "$2" "$1" || { echo "expected '$2' in $1, but got: $(cat "$1")"; exit 1; }
}

# The last two compare commands' times. They count processor time, so that neither the machine's
# speed nor its load decides the outcome. Each command's report is saved in the file out.

# Runs a command, and allows those that follow it so many times as long.
allow_times() {
  factor=$1
  shift
  seconds=$(
    { "$PROGRAM" "$@" > out || [ $? = 1 ]; times; } |
      awk -F '[ms ]+' -v factor="$factor" 'NR == 2 { print int(factor * (60 * ($1 + $3) + $2 + $4)) + 1 }'
  )
}

# Runs a command, which has to give its verdict in the time that's allowed.
expect_in_time() {
  code=0
  (ulimit -c 0; ulimit -t "$seconds"; exec "$PROGRAM" "$@" > out) || code=$?
  [ "$code" -le 1 ] || { echo "$*: no verdict within $seconds s (exit code $code)"; exit 1; }
}
