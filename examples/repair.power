# Recovery finishes an interrupted update. That survives any one cut, but not a second cut in the
# middle of the repair: try it with --recovery-cuts 1.
lasting miles
lasting pending

recover {
  miles += pending
  pending = 0
}

task measure {
  pending = 250
}

task add {
  miles += pending
  pending = 0
}
