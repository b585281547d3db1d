# A build in stages. With --jobs, the report shows that the release is 1.5s late.
service signer serial

client acme 300
  task compile copies 3 rounds 1: run 2s
  task assets rounds 1 after compile: sleep 5s, run 1s
  task test copies 2 rounds 2 after compile due 10s: run 1s
  task release rounds 1 after test after assets due 12s: run 500ms, call signer 1s
