# Ann and Bob both read the same document and then tag it. Bob commits while Ann's write is on its
# way, so hers is refused.
latency 1 to 1
client ann at 0: tag docs/1 red
client bob at 2: tag docs/1 blue
client cy afterward: get docs/1; get index/red/docs/1; get index/blue/docs/1
delay ann write by 40
