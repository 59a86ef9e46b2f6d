# Two clients die in the middle of tagging a document. Ann had committed her deciding row, and Bob
# hadn't. Cy only wants to read the index, and ends up completing both.
latency 1 to 1
client ann at 0: tag docs/1 red
client bob at 0: tag docs/2 red
client cy at 50: get index/red/docs/1; get index/red/docs/2
crash ann after commit
crash bob before commit
