# For the scripts that compare two commands' times. They count processor time, so that neither the
# machine's speed nor its load decides the outcome. Each command's report is saved in the file out.

# Runs a command, and allows those that follow it so many times as long.
allow_times() {
  factor=$1
  shift
  seconds=$(
    { "$PROGRAM" "$@" > out || [ $? = 1 ]; times; } |
      awk -F '[ms ]+' -v factor="$factor" 'NR == 2 { print int(factor * (60 * ($1 + $3) + $2 + $4)) + 1 }'
  )
}

# Runs a command, which has to give its verdict in the time that's allowed.
expect_in_time() {
  code=0
  (ulimit -c 0; ulimit -t "$seconds"; exec "$PROGRAM" "$@" > out) || code=$?
  [ "$code" -le 1 ] || { echo "$*: no verdict within $seconds s (exit code $code)"; exit 1; }
}
