# The task is all or nothing, but the reading that it stores is only in working memory.
lasting log[4]
lasting count
working reading = 1200

task append {
  log[count] = reading
  count += 1
}
