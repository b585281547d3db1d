# Six clients share one workstation. After a minute, fjord starts a swarm of 2,000 tasks.
quantum 10ms

service cache
service signer serial

client acme 300
  task compile copies 4 tickets 200: run 400ms, call cache 30ms
  task release: run 2s, call signer 40ms

client birch 200
  task test copies 8: run 150ms, sleep 50ms

# Every turn is short, so cedar relies on compensation.
client cedar 200
  task lint: run 3ms

# This one is usually asleep, and expects time only when it's awake.
client delta 100
  task watch: sleep 500ms, run 60ms, call cache 5ms

client ember 100
  task package: run 300ms, call signer 40ms

client fjord 100
  task build: run 1s
  task fuzz copies 2000 tickets 1000 start 1m: run 20ms, call cache 10ms
