# Appends a reading to the log. A cut just after the count goes up repeats the append.
lasting log[4]
lasting count

log[count] = 1200
count += 1
checkpoint
assert count == 1, "one reading, one record"
