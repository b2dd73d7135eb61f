# A recorder that survives any number of cuts: each record is one task, and the loop's position is
# lasting.
lasting readings = [1200, 1350, 1500]
lasting log[3]
lasting count
lasting total

recover {
  assert total == log[0] + log[1] + log[2], "the total matches the log"
}

while count < 3 {
  task append {
    log[count] = readings[count]
    total += readings[count]
    count += 1
  }
}

assert total == 4050
