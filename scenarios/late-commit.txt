# Ann is alive, but her commit is held up for longer than her lease, so Bob rolls her back. Then her
# commit arrives, and later still a copy of each write. None of them revives her transaction.
latency 1 to 1
lease 20
client ann at 0: tag docs/1 red
client bob at 15: get index/red/docs/1
client cy afterward: get docs/1; get index/red/docs/1
delay ann commit by 60
repeat ann write after 200
